// The file of needs, which has a line for each of the application's paths, as in `erase /tmp/scan`.
import ./lines { BadLine, Mistake }

pub type Kind =
  | survive  // It's written, and has to be there after a restart.
  | erase    // It's written, and has to be gone after a restart.
  | write    // It's written, and either will do.
  | read     // It has to be there at every start.

// A path that ends in a slash names a folder, and any other names a file. `makes_folders` means
// that the application does what `mkdir -p` does before it writes.
pub data Need { kind: Kind, path: Text, makes_folders: Bool = false }

pub data NoNeeds {}

pub fn parse(contents: [u8]) -> List<Need> {
  claim if succeeds { result.size > 0 }

  // A path that looks like a pattern is never checked as if it were one name.
  claim if succeeds {
    every need in result { not need.path.has('*') and not need.path.has('?') }
  }

  var needs = List<Need>()
  for index, line in lines.text_of(contents).lines() {
    need = parse_line(line) catch mistake { fail BadLine { number: index + 1, mistake } }
    if need is some(stated) { needs.push(stated) }
  }

  // The script that writes the file may have failed, and a survey of nothing would pass.
  if needs.is_empty() { fail NoNeeds {} }

  needs
}

// Returns none for a blank line or a comment.
fn parse_line(line: Str) -> Need? {
  words = lines.words_of(line)
  kind = Kind.from_name(try words.first()) else fail Mistake.unknown_need
  path = lines.path_from(words.get(1) else fail Mistake.no_path)

  makes_folders = words.size > 2
  if makes_folders and words[2..] != ["mkdir"] { fail Mistake.extra_words }
  if makes_folders and kind == :read { fail Mistake.mkdir_to_read }

  Need { kind, path, makes_folders }
}
