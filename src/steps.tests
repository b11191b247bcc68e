import system
import ./lines { BadLine, Empty }

test "steps are read in order, with their lines, past comments and blank lines" {
  contents = "\u{feff}# Locks\nfolder /run/lock/  # why?\r\n\n file '/run/a b'\nlink /run/c ../*"
  expect parse("boot", contents) == [
    Step { origin: "boot:2", path: "/run/lock/", action: :folder },
    Step { origin: "boot:4", path: "/run/a b", action: :file },
    Step { origin: "boot:5", path: "/run/c", action: :link("../*") },
  ]
}

test "either of a copy's paths may end in a slash" {
  expect parse("steps", "copy /a/ /b/")
    == [Step { origin: "steps:1", path: "/a/", action: :copy_of("/b/") }]
}

test "a file has to have a step" {
  expect parse("steps", each("", "# None yet\n\n")) fails Empty {}
}

test "a mistake is reported with its line" {
  (line, expected) = each(
    ("mkdir /a", Mistake.unknown_step),
    ("''", Mistake.unknown_step),
    ("folder", Mistake.not_one_path),
    ("folder /a mkdir", Mistake.not_one_path),
    ("file /a /b", Mistake.not_one_path),
    ("link /a", Mistake.not_link_words),
    ("link /a b c", Mistake.not_link_words),
    ("copy /a", Mistake.not_copy_words),
    ("copy /a b", Mistake.relative_path),
    ("copy /a /b?", Mistake.step_wildcard),
    ("link /a ''", Mistake.empty_target),
    ("link /a b\u{0}", Mistake.zero_byte),
    ("file /a\u{0}", Mistake.zero_byte),
    ("folder a", Mistake.relative_path),
    ("folder '/*'", Mistake.step_wildcard),
    ("file /a/", Mistake.final_slash),
    ("link /a/ b", Mistake.final_slash),
    ("file '/a", Mistake.bad_quoting),
    ("# Scans\rlink /a /b", Mistake.lone_return),
  )

  expect parse("steps", "folder /a\n{line}") fails BadLine { number: 2, mistake }
    and mistake == expected
}

// Targets are compared as text, so one with the right bytes could still differ from a staged link.
test "a target is spelled as a staged one with its bytes would be" {
  expect parse("steps", concat([`link /a \`, [0xc3], `\`, [0xa9, 0xff]]))[0].action
    == :link("é" + system.decode_file_name([0xff]))
}

test "a target can have 4,095 bytes, counted as they are on the disk" {
  (written, size) = each(("a", 1), (`\a`, 1), ("é", 2), (system.decode_file_name([0xff]), 1))
  longest =
    system.raw_name_bytes("link /a " + written.repeat(2000) + "/".repeat(4095 - 2000 * size))
  expect parse("steps", longest).size == 1
  expect parse("steps", concat([longest, "a"])) fails BadLine { number: 1, mistake: :long_target }
}
