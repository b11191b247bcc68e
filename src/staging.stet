// Reads a staged folder from the build computer. This is the only code that looks at one.
import file_trees
import io
import system
import ./tree { Entry, Tree }

// Walks by open handles, and copies each link's text without following it. Fails if any part can't
// be read, since a survey of the rest could pass what it shouldn't.
pub fn read_tree(staged: Path) -> Tree uses files.read {
  var tree = Tree {}
  file_trees.walk_in(io.Folder.open_to_read(staged), found => {
    match found.event {
      :found(kind) => {
        names = system.decode_file_name(found.relative_path).split('/').map(name => Text(name))
        last = names.size - 1
        tree.add(copy names[..last], names[last], entry_of(found, kind))
      }
      :failed(reason) => fail file_trees.error_at(found, reason)
      :leaving(..) => {}
    }

    :enter
  })

  tree
}

fn entry_of(found: file_trees.WalkEntry, kind: system.FileKind) -> Entry {
  match kind {
    :file => :file
    :folder => :folder
    :link => :link(system.decode_file_name(file_trees.link_target_of(found)))
    :pipe | :socket | :char_device | :block_device => :special
    :unknown => fail file_trees.error_at(found, :unsupported)
  }
}
