// The file of needs, which has a line for each of the application's paths, as in `erase /tmp/scan`.
import ./lines { Mistake }

pub type Kind =
  | survive  // It's written, and has to be there after a restart.
  | erase    // It's written, and has to be gone after a restart.
  | write    // It's written, and either will do.
  | read     // It has to be there at every start.

// A path that ends in a slash names a folder, and any other names a file. `makes_folders` means
// that the application does what `mkdir -p` does before it writes.
pub data Need { kind: Kind, path: Text, makes_folders: Bool = false }

pub fn parse(contents: [u8]) -> List<Need> {
  claim if succeeds { result.size > 0 }

  // A path that looks like a pattern is never checked as if it were one name.
  claim if succeeds {
    every need in result { not need.path.has('*') and not need.path.has('?') }
  }

  lines.parse(contents, (_, words) => need_from(words))
}

fn need_from(words: [Text]) -> Need {
  require not words.is_empty()

  kind = Kind.from_name(words[0]) else fail Mistake.unknown_need
  path = lines.path_from(words.get(1) else fail Mistake.no_path, if_wildcard: :need_wildcard)

  makes_folders = words.size > 2
  if makes_folders and words[2..] != ["mkdir"] { fail Mistake.extra_words }
  if makes_folders and kind == :read { fail Mistake.mkdir_to_read }

  Need { kind, path, makes_folders }
}
