// Reads a staged folder from the build computer. This is the only code that looks at one.
import file_details
import io
import system
import unix
import ./tree { Entry, Place, Tree }

// Folders stay open for this many levels, which is quickest.
const open_levels = 16

// A path of this size, with one more name, is still short enough for Linux to open in one call.
const long_path_bytes = 2048

// Copies each link's text without following it. Fails if any part can't be read, or is gone by its
// turn, since a survey of the rest could pass what it shouldn't. The library's walks don't suit
// that, as they skip a folder that's gone.
pub fn read_tree(staged: Path) -> Tree uses files.read {
  top = io.Folder.open_to_read(staged)
  var tree = Tree {}, place = List<Text>()
  add_all(edit tree, edit place, listing_of(top), top, "")
  tree
}

// Adds what's listed in the folder at `place`, at any depth. Each entry's path from `base` is
// `prefix` and its name.
fn add_all(
  edit tree: Tree,
  edit place: Place,
  listing: [unix.Entry],
  base: io.Folder,
  prefix: Str,
) {
  for listed in listing {
    name = system.decode_file_name(listed.name)
    path = "{prefix}{name}"
    entry = entry_at(base, path, listed.kind)
    tree.add(place, name, entry)
    if entry == :folder {
      place.push(name)
      add_folder(edit tree, edit place, base, path)
      _ = place.pop()
    }
  }
}

// Adds what's inside the folder at `place`, which is at `path` from `base`. Near the top, it stays
// open as the base for its own entries. Further down, it's closed and they're found by longer paths
// from the same base, so that few folders are open however deep the tree is. Only a path that's
// grown too long makes a new base there.
fn add_folder(edit tree: Tree, edit place: Place, base: io.Folder, path: Str) {
  (folder, listing) = open_and_list(base, path)
  if place.size <= open_levels or path.size > long_path_bytes {
    add_all(edit tree, edit place, listing, folder, "")
  } else {
    drop(folder)
    add_all(edit tree, edit place, listing, base, "{path}/")
  }
}

// Linux lists a folder as empty if it's removed once it's open, so the listing only counts if the
// folder is still there afterward.
fn open_and_list(base: io.Folder, path: Str) -> (io.Folder, List<unix.Entry>) {
  folder = base.subfolder(path)
  listing = listing_of(folder)
  if not base.exists(path) { fail base.error(path, :missing) }

  (folder, listing)
}

// The report relies on the names' being in the order of their bytes.
//
// Stet marks a direct call of `FileInfo` as experimental, so look at this one when Stet is updated.
// It's used since it gives each name with its kind, where `Folder.list` looks up every entry.
fn listing_of(folder: io.Folder) -> List<unix.Entry> {
  var listing = List<unix.Entry>()
  loop {
    // The first call starts from the folder's beginning, and each later one goes on from there.
    is_first_batch = listing.is_empty()
    match FileInfo.read_names(folder.handle, start: is_first_batch) {
      :ok(batch) if batch.is_empty() => break
      :ok(batch) => listing.append(batch)
      :failed(reason) => fail folder.error("", reason)
    }
  }

  listing.sort_by(listed => listed.name[..])
  listing
}

fn entry_at(base: io.Folder, path: Str, listed: system.FileKind) -> Entry {
  // Some file systems don't list kinds.
  kind = if listed != :unknown {
    listed
  } else {
    file_details.metadata_in(base, path)?.kind else fail base.error(path, :missing)
  }

  match kind {
    :file => :file
    :folder => :folder
    :link => :link(system.decode_file_name(file_details.link_target_in(base, path)))
    :pipe | :socket | :char_device | :block_device => :special
    :unknown => fail base.error(path, :unsupported)
  }
}
