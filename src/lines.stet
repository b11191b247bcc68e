// How the lines of an input file are written: words quoted as in a shell, and comments after #.
import shlex
import system

pub table Mistake | description: Str {
  bad_quoting     | "a quote or an escape is unfinished or invalid"
  invisible       | `the line has an invisible character (if it's meant, write it as in $'\u00a0')`
  lone_return     | "a line has to end with LF or CR LF, and not with CR alone"
  relative_path   | "the path has to start with /"
  zero_byte       | "a path can't have a zero byte"
  unknown_need    | "expected survive, erase, write or read"
  no_path         | "expected a path after the need"
  need_wildcard   | "a path can't have a wildcard (* or ?), so give the folder a need instead"
  extra_words     | "only mkdir may follow the path (put quotes around a path that has spaces)"
  mkdir_to_read   | "mkdir is only for a path that's written"
  unknown_step    | "expected folder, file, link or copy"
  not_one_path    | "expected one path after the step (put quotes around a path that has spaces)"
  not_link_words  | "expected a path and a target after link"
  not_copy_words  | "expected a path and a source after copy"
  step_wildcard   | "a path can't have a wildcard (* or ?)"
  empty_target    | "a link's target can't be empty"
  long_target     | "a link's target can't have more than 4,095 bytes"
  final_slash     | "the path of a file or a link can't end in /"
}

pub data BadLine { number: Int, mistake: Mistake }

// The file has only blank lines and comments.
pub data Empty {}

// Gives `parse_line` the number and the words of each line that has any, and returns its results.
pub fn parse<T: Owned>(contents: [u8], parse_line: fn(Int, [Text]) -> T fails Mistake) -> List<T> {
  // The file needn't be UTF-8. Splitting it into lines drops a byte order mark at its start.
  var parsed = List<T>()
  for index, line in system.decode_file_name(contents).lines() {
    number = index + 1
    {
      words = words_of(line)
      if not words.is_empty() { parsed.push(parse_line(number, words)) }
    } catch mistake {
      fail BadLine { number, mistake }
    }
  }

  // The script that writes the file may have failed. A survey of no needs would pass, and with no
  // steps, a need could pass for lack of a link.
  if parsed.is_empty() { fail Empty {} }

  parsed
}

// A blank line or a comment has none.
fn words_of(line: Str) -> List<Text> {
  if has_invisible(line) { fail Mistake.invisible }
  words = split(line) else fail Mistake.bad_quoting

  // An editor starts a new line at a lone CR, but a comment runs past it, and could swallow lines.
  if line.has('\r') and split(line.replace("\r", "\n"))?.size != words.size {
    fail Mistake.lone_return
  }

  words
}

// A character is outside the comment if putting another in its place changes the line's words.
fn has_invisible(line: Str) -> Bool {
  if not line.chars.any(is_invisible) { return false }

  masked = line.chars.map(char => if is_invisible(char) { "\u{fffd}" } else { "{char}" }).join("")

  // A line has no words until any open quote is closed.
  ["", "'", "\""].any(closer => split("{line}{closer}") != split("{masked}{closer}"))
}

// These look like a space or like nothing, so a pasted path that has one names another file.
fn is_invisible(char: Char) -> Bool {
  Int(char) is 0xa0 | 0xad | 0x2000..=0x200f | 0x2028..=0x202f | 0x205f..=0x206f | 0x3000 | 0xfeff
}

fn split(line: Str) -> List<Text>? { shlex.split(line, skip_comments: true) }

// A need and a step each have their own words for a path that has a wildcard.
pub fn path_from(word: Str, if_wildcard: Mistake) -> Text {
  path = respelled(word)
  if path.has('*') or path.has('?') { fail if_wildcard }
  if not path.starts_with("/") { fail Mistake.relative_path }
  if path.has(0) { fail Mistake.zero_byte }

  path
}

// Removing quotes can join the bytes of a letter, which then has to be spelled as it's staged.
pub fn respelled(word: Str) -> Text { system.decode_file_name(system.raw_name_bytes(word)) }
