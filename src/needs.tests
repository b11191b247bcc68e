import system
import ./lines { BadLine, Empty }
import ./samples { invisible_chars }

test "needs are read in order, past comments and blank lines" {
  expect parse("\u{feff}# Receipts\nsurvive /data/a#1  # kept\r\n\n  erase '/tmp/my scans/' mkdir")
    == [
      Need { kind: :survive, path: "/data/a#1" },
      Need { kind: :erase, path: "/tmp/my scans/", makes_folders: true },
    ]
}

test "a path that isn't UTF-8 keeps its bytes" {
  expect system.raw_name_bytes(parse(concat(["read /", [0xff]]))[0].path) == ['/', 0xff]
}

test "a carriage return that hides nothing is allowed" {
  expect parse("# note\r\r\nread '/Icon\r'\r\nread /a\\\rb # note\r").map(need => need.path)
    == ["/Icon\r", "/a\rb"]
}

test "a mistake is reported with its line" {
  expect parse("\nkeep /a") fails BadLine { number: 2, mistake: :unknown_need }
  expect parse("erase") fails BadLine { number: 1, mistake: :no_path }
  expect parse("erase tmp/a") fails BadLine { number: 1, mistake: :relative_path }
  expect parse("erase *.jpg") fails BadLine { number: 1, mistake: :need_wildcard }
  expect parse("erase ''") fails BadLine { number: 1, mistake: :relative_path }
  expect parse("erase '/a") fails BadLine { number: 1, mistake: :bad_quoting }
  expect parse(concat(["erase /a", [0]])) fails BadLine { number: 1, mistake: :zero_byte }
  expect parse("erase /my scans") fails BadLine { number: 1, mistake: :extra_words }
  expect parse("erase /a mkdir b") fails BadLine { number: 1, mistake: :extra_words }
  expect parse("read /a mkdir") fails BadLine { number: 1, mistake: :mkdir_to_read }
}

test "any bytes give absolute paths or a mistake" (kind: Kind, rest: List<u8>) {
  needs = parse(concat(["{kind.name} /", rest])) catch _ { return }
  expect needs.size > 0 and needs.all(need => need.path.starts_with("/"))
}

// A zero byte or a wildcard is refused, and a line feed would end the line.
fn can_be_in_path(byte: u8) -> Bool { byte is not 0 | '*' | '?' | '\n' }

type Layout = bare | commented | after_blank_line | crlf
data Stated { kind: Kind, name: List<u8>, makes_folders: Bool, layout: Layout }

// A need that's dropped or altered here would pass the survey without being checked.
test "every need is read as it was written, whatever bytes its path has" (lines: List<Stated>) {
  var contents = List<u8>(), expected = List<(Kind, List<u8>, Bool)>()
  for line in lines {
    path = concat(["/", line.name.filter(can_be_in_path)])
    makes_folders = line.makes_folders and line.kind != :read
    (before, after) = match line.layout {
      :bare => ("", "\n")
      :commented => ("# read /a\n", " # mkdir\n")
      :after_blank_line => (" \n\t", "\n")
      :crlf => ("", "\r\n")
    }

    var written = path.replace("'", `'\''`)
    for char in invisible_chars() {
      written = written.replace("{char}", "'$'\\u{Int(char).hex(4)}''")
    }

    contents.append(concat(["{before}{line.kind.name} '", written, "'"]))
    contents.extend(if makes_folders { " mkdir{after}" } else { after })
    expected.push((line.kind, path, makes_folders))
  }

  if lines.is_empty() {
    expect parse(contents) fails Empty {}
    return
  }

  expect parse(contents).map(it => (it.kind, system.raw_name_bytes(it.path), it.makes_folders))
    == expected
}

test "a backslash before each byte of a letter, as Perl's quotemeta writes, names that letter" {
  expect parse(concat([`erase /tmp/caf\`, [0xc3], `\`, [0xa9]]))[0].path == "/tmp/café"
}

type Quoting = backslash | single | double
type Piece = letter(Char) | byte(u8)

fn quoted(byte: u8, quoting: Quoting) -> List<u8> {
  match quoting {
    :single if byte != '\'' => concat(["'", [byte], "'"])
    :double if byte is not '"' | '\\' => concat([`"`, [byte], `"`])
    else => concat([`\`, [byte]])
  }
}

// Names are compared as text, so a path with the right bytes could still miss a staged link.
test "a path has the same text as a staged name with its bytes, however they're quoted" (
  pieces: List<Piece>,
  quotings: [Quoting; 5],
) {
  var path: List<u8> = ['/']
  for piece in pieces {
    match piece {
      :letter(char) => path.extend("{char}")
      :byte(byte) => path.push(byte)
    }
  }

  path.retain(can_be_in_path)
  var line = copy "erase ".bytes
  for at, byte in path { line.append(quoted(byte, quotings[at % quotings.size])) }
  expect parse(line) == [Need { kind: :erase, path: system.decode_file_name(path) }]
}

test "of all the bytes that a path can have, just * and ? are refused, however they're written" {
  for number in 1..=255 {
    byte = u8(number)
    var spellings = Quoting.all.map(quoting => quoted(byte, quoting))
    if byte == '\n' { spellings.clear() }  // It would end the line.
    if byte < 0x80 { spellings.push(concat(["$'\\x{number.hex(2)}'"])) }
    for spelling in spellings {
      for (before, after) in [("/", ""), ("/a", "b/c mkdir")] {
        contents = concat(["read /  # *?\nerase {before}", spelling, after])
        if byte is '*' | '?' {
          expect parse(contents) fails BadLine { number: 2, mistake: :need_wildcard }
        } else {
          expect system.raw_name_bytes(parse(contents)[1].path)[before.size] == byte
        }
      }
    }
  }
}

type LineEnding = lf | crlf | cr
data Line { has_need: Bool, has_comment: Bool, ending: LineEnding }

test "no need is dropped in silence, however the lines end" (lines: List<Line>) {
  var contents = ""
  for line in lines {
    if line.has_need { contents.add("erase /a ") }
    if line.has_comment { contents.add("# note") }
    contents.add(match line.ending {
      :lf => "\n"
      :crlf => "\r\n"
      :cr => "\r"
    })
  }

  needs = parse(contents) catch e {
    match e {
      BadLine(_) => expect lines.any(line => line.ending == :cr)
      Empty(_) => expect lines.all(line => not line.has_need)
    }

    return
  }

  expect needs == List.filled(lines.count(line => line.has_need), Need { kind: :erase, path: "/a" })
}
