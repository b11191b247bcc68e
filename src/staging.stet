// Reads a staged folder from the build computer. This is the only code that looks at one.
import file_trees
import io
import system
import ./tree { Entry, Tree }

// Walks by open handles, and copies each link's text without following it. Fails if any part can't
// be read, since a survey of the rest could pass what it shouldn't. The walk visits each folder's
// names in byte order, which the report relies on.
pub fn read_tree(staged: Path) -> Tree uses files.read {
  var tree = Tree {}
  file_trees.walk_in(io.Folder.open_to_read(staged), found => {
    match found.event {
      :found(kind) => {
        names = system.decode_file_name(found.relative_path).split('/').map(name => Text(name))
        last = names.size - 1
        entry = entry_of(found, kind) catch e { fail unreadable(staged, found, e.reason) }
        tree.add(copy names[..last], names[last], entry)
      }
      :failed(reason) => fail unreadable(staged, found, reason)
      :leaving(..) => {}
    }

    :enter
  })

  tree
}

fn entry_of(found: file_trees.WalkEntry, kind: system.FileKind) -> Entry {
  match kind {
    :file => :file
    :folder => :folder
    :link => :link(system.decode_file_name(file_trees.link_target_of(found)))
    :pipe | :socket | :char_device | :block_device => :special
    :unknown => fail file_trees.error_at(found, :unsupported)
  }
}

// The walk's own errors don't say which staged folder an entry is in.
fn unreadable(staged: Path, found: file_trees.WalkEntry, reason: system.FsError) -> io.Error {
  below = system.decode_file_name(found.relative_path)
  io.Error { path: "{staged.display().trim_suffix("/")}/{below}", reason }
}
