// Reads a staged folder from the build computer. This is the only code that looks at one.
import file_details
import io
import system
import unix
import ./tree { Entry, Place, Tree }

// Folders stay open for this many levels, which is quickest. Below that, they're found by paths, so
// that few are open however deep the tree is.
const open_levels = 16

// A path of this size, with one more name, is still short enough for Linux to open in one call.
const long_path_bytes = 2048

// Copies each link's text without following it. Fails if any part can't be read, or is gone by its
// turn, since a survey of the rest could pass what it shouldn't. The library's walks don't suit
// that, as they skip a folder that's gone.
pub fn read_tree(staged: Path) -> Tree uses files.read {
  top = io.Folder.open_to_read(staged)
  var tree = Tree {}, place = List<Text>()
  add_all(edit tree, edit place, listing_of(top), top, "")
  tree
}

// Adds what's listed in the folder at `place`, at any depth. Each entry's path from `base` is
// `prefix` and its name.
fn add_all(
  edit tree: Tree,
  edit place: Place,
  listing: [unix.Entry],
  base: io.Folder,
  prefix: Str,
) {
  for listed in listing {
    name = system.decode_file_name(listed.name)
    path = "{prefix}{name}"
    entry = entry_at(base, path, listed.kind)
    tree.add(place, name, entry)
    if entry != :folder { continue }

    // A folder that's removed once it's open is listed as if it were empty.
    folder = base.subfolder(path)
    inside = listing_of(folder)
    if not base.exists(path) { fail base.error(path, :missing) }

    place.push(name)
    if place.size <= open_levels or path.size > long_path_bytes {
      add_all(edit tree, edit place, inside, folder, "")
    } else {
      drop(folder)
      add_all(edit tree, edit place, inside, base, "{path}/")
    }

    _ = place.pop()
  }
}

// The report relies on the names' being in the order of their bytes.
fn listing_of(folder: io.Folder) -> List<unix.Entry> {
  var listing = List<unix.Entry>()
  loop {
    match FileInfo.read_names(folder.handle, listing.is_empty()) {
      :ok(batch) if batch.is_empty() => break
      :ok(batch) => listing.append(batch)
      :failed(reason) => fail folder.error("", reason)
    }
  }

  listing.sort_by(listed => listed.name[..])
  listing
}

fn entry_at(base: io.Folder, path: Str, listed: system.FileKind) -> Entry {
  // Some file systems don't list kinds.
  kind = if listed != :unknown {
    listed
  } else {
    file_details.metadata_in(base, path)?.kind else fail base.error(path, :missing)
  }

  match kind {
    :file => :file
    :folder => :folder
    :link => :link(system.decode_file_name(file_details.link_target_in(base, path)))
    :pipe | :socket | :char_device | :block_device => :special
    :unknown => fail base.error(path, :unsupported)
  }
}
