import ./needs
import ./samples { invisible_chars }
import ./steps

type File = of_needs | of_steps
type Reading = accepted | invisible | other_mistake

// The line isn't the file's first, where a byte order mark is allowed.
fn reading(file: File, line: Str) -> Reading {
  match file {
    :of_needs => {
      _ = needs.parse("read /\n{line}") catch BadLine(bad) { return reading_of(bad) }
    }
    :of_steps => {
      _ = steps.parse("steps", "folder /\n{line}") catch BadLine(bad) { return reading_of(bad) }
    }
  }

  :accepted
}

fn reading_of(bad: BadLine) -> Reading {
  expect bad.number == 2
  if bad.mistake.description.contains("invisible") { :invisible } else { :other_mistake }
}

test "an invisible character is refused anywhere before a comment, and changes nothing in one" {
  (file, words) = each(
    (File.of_needs, ""),
    (File.of_needs, `erase /a#b' #c'" #d"\ #e$'\'#f' mkdir `),
    (File.of_needs, "keep a* "),
    (File.of_steps, " "),
    (File.of_steps, "link '/a' \"#b\"\t"),
    (File.of_steps, "copy /a /b "),
  )

  line = "{words}# it's \"so"
  for char in invisible_chars() {
    for at in 0..=line.size {
      expect reading(file, "{line[..at]}{char}{line[at..]}")
        == if at <= words.size { :invisible } else { reading(file, line) }
    }
  }
}

test "an invisible character is the mistake even in a quote that's left open" {
  expect reading(:of_needs, "erase {each("'", "\"", "$'")}/a\u{a0}") == :invisible
  expect reading(:of_needs, "erase /a\u{a0}\\") == :invisible
  expect reading(:of_needs, "erase $'/\\xff' # \u{a0}") == :other_mistake
}

test "no other character is refused, and each can be written as an escape" {
  refused = Set.of(invisible_chars())
  for code in 0x80..=0x1_ffff {
    char = Char.of(u32(code)) else continue
    expect reading(:of_needs, "erase /a{char}")
      == if refused.has(char) { :invisible } else { :accepted }
    expect needs.parse("erase $'/a\\U{code.hex(8)}'")[0].path == "/a{char}"
  }
}

test "only one byte order mark may begin a file" {
  expect needs.parse("\u{feff}\u{feff}read /") fails BadLine { number: 1, mistake }
    and mistake.description.contains("invisible")
}
