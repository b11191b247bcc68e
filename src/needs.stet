// The file of needs, which has a line for each of the application's paths, as in `erase /tmp/scan`.
import shlex
import system

pub type Kind =
  | survive  // It's written, and has to be there after a restart.
  | erase    // It's written, and has to be gone after a restart.
  | write    // It's written, and either will do.
  | read     // It has to be there at every start.

// A path that ends in a slash names a folder, and any other names a file. `makes_folders` means
// that the application does what `mkdir -p` does before it writes.
pub data Need { kind: Kind, path: Text, makes_folders: Bool = false }

pub table Mistake | description: Str {
  bad_quoting     | "a quote or an escape is unfinished or invalid"
  lone_return     | "a line has to end with LF or CR LF, and not with CR alone"
  unknown_need    | "expected survive, erase, write or read"
  no_path         | "expected a path after the need"
  wildcard        | "a path can't have a wildcard (* or ?), so give the folder a need instead"
  relative_path   | "the path has to start with /"
  zero_byte       | "a path can't have a zero byte"
  extra_words     | "only mkdir may follow the path (put quotes around a path that has spaces)"
  mkdir_to_read   | "mkdir is only for a path that's written"
}

pub data BadLine { number: Int, mistake: Mistake }
pub data NoNeeds {}

// Words are quoted as in a shell, and # starts a comment. A path needn't be UTF-8.
pub fn parse(contents: [u8]) -> List<Need> {
  claim if succeeds { result.size > 0 }

  // A path that looks like a pattern is never checked as if it were one name.
  claim if succeeds {
    every need in result { not need.path.has('*') and not need.path.has('?') }
  }

  var needs = List<Need>()
  for index, line in system.decode_file_name(contents).trim_prefix("\u{feff}").lines() {
    need = parse_line(line) catch mistake { fail BadLine { number: index + 1, mistake } }
    if need is some(stated) { needs.push(stated) }
  }

  // The script that writes the file may have failed, and a survey of nothing would pass.
  if needs.is_empty() { fail NoNeeds {} }

  needs
}

// Returns none for a blank line or a comment.
fn parse_line(line: Str) -> Need? {
  words = words_of(line) else fail Mistake.bad_quoting

  // An editor starts a new line at a lone CR, but a comment runs past it, and could swallow needs.
  if line.has('\r') and words_of(line.replace("\r", "\n"))?.size != words.size {
    fail Mistake.lone_return
  }

  kind = Kind.from_name(try words.first()) else fail Mistake.unknown_need
  unquoted = words.get(1) else fail Mistake.no_path

  // Removing quotes can join the bytes of a letter, which then has to be spelled as it's staged.
  path = system.decode_file_name(system.raw_name_bytes(unquoted))
  if path.has('*') or path.has('?') { fail Mistake.wildcard }
  if not path.starts_with("/") { fail Mistake.relative_path }
  if path.has(0) { fail Mistake.zero_byte }

  makes_folders = words.size > 2
  if makes_folders and words[2..] != ["mkdir"] { fail Mistake.extra_words }
  if makes_folders and kind == :read { fail Mistake.mkdir_to_read }

  Need { kind, path, makes_folders }
}

fn words_of(line: Str) -> List<Text>? { shlex.split(line, skip_comments: true) }
