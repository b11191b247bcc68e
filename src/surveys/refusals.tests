// Which input is refused, with exit code 2 and no report, and which isn't.
import server/scenarios { CommandResult, run_command, write_file }
import ../main {
  hidden_keeps, refusal, run_areas, run_startup, run_survey, tmp_areas, with_files, with_kiosk,
}

const wildcard_advice = "a path can't have a wildcard (* or ?), so give the folder a need instead"

const invisible_advice =
  `the line has an invisible character (if it's meant, write it as in $'\u00a0')`

test "input that can't be used exits with 2, and prints no report" with scenarios {
  with_kiosk(() => {
    expect run_survey("read /\nkeep /a")
      == refusal("needs:2: expected survive, erase, write or read")
    expect run_survey("read /", "--system gone /") == refusal(`"gone": no such file or folder`)
    expect run_command("{tmp_areas} gone") == refusal(`"gone": no such file or folder`)
    for arguments in ["", "--system system /usr", "--system system / --scratch scratch tmp"] {
      result = run_survey("read /", arguments)
      expect result.exit_code == 2 and result.stdout == ""
    }
  })
}

test "steps that can't be used exit with 2, and print no report" with scenarios {
  with_kiosk(() => {
    expect run_startup("folder /run/lock\nlink /run/scans\n", "erase /run/lock/\n")
      == refusal("steps:2: expected a path and a target after link")
    expect run_survey("read /", "--system gone / --startup steps").stderr.contains("steps:2:")
    expect run_startup("link", "") == refusal("needs: the file has no needs")
    expect run_survey("read /", "{run_areas} --startup gone")
      == refusal(`"gone": no such file or folder`)

    write_file("steps", "")
    twice = run_survey("read /", "{run_areas} --startup steps --startup steps")
    expect twice.exit_code == 2 and twice.stdout == "" and twice.stderr.contains("given twice")
  })
}

test "a folder that can't be read is reported, even after an area that can't be attached"
    with scenarios {
  with_kiosk(() => {
    expect run_survey("read /", "--system system / --persistent data /missing --scratch gone /tmp")
      == refusal(`"gone": no such file or folder`)
  })
}

test "a file with no needs is refused, even if an area can't be attached" with scenarios {
  with_kiosk(() => {
    expect run_survey("") == refusal("needs: the file has no needs")
    expect run_survey("# Passenger data\n\n", "--system system / --persistent data /missing")
      == refusal("needs: the file has no needs")

    write_file("kiosk.txt", "\u{feff} \t\r\n# erase /tmp/scan")
    expect run_command("{tmp_areas} kiosk.txt") == refusal("kiosk.txt: the file has no needs")
  })
}

test "a file with no steps is refused, before any staged folder is read" with scenarios {
  with_kiosk(() => {
    contents = each("", "# Written by the build\n\n", "\u{feff} \t\r\n# link /run/scans /data")
    no_steps = refusal("steps: the file has no steps")
    expect run_startup(contents, "erase /run/scans/p.jpg mkdir\n") == no_steps
    expect run_survey("read /", "--system gone / --startup steps") == no_steps
    expect run_startup(contents, "") == refusal("needs: the file has no needs")
  })
}

test "a comment that ends in a lone carriage return doesn't hide the next need" with scenarios {
  with_kiosk(() => {
    expect run_survey("# Passenger data\rerase /data/scan\r")
      == refusal("needs:1: a line has to end with LF or CR LF, and not with CR alone")
  })
}

test "a wildcard in a need's path is refused, even in quotes" with scenarios {
  with_kiosk(() => {
    expect run_survey("erase /tmp/*\n") == refusal("needs:1: {wildcard_advice}")
    expect run_survey("erase /tmp/scan\nerase \"/tmp/scan-?.jpg\"\n")
      == refusal("needs:2: {wildcard_advice}")
  })
}

test "a wildcard in a step's path is refused with no advice, but a target may have one"
    with scenarios {
  with_files(["system/data/.keep", "system/run/.keep", "data/.keep", "run/.keep"], () => {
    contents = "link /run/any '/data/*'\n\nfolder /run/tty?\n"
    expect run_startup(contents, "erase /run/lock/\n")
      == refusal("steps:3: a path can't have a wildcard (* or ?)")
  })
}

test "a comment may have a wildcard, and other characters are taken as written" with scenarios {
  with_kiosk(() => {
    stdout = """
      ok    erase /tmp/$PNR[1].jpg -> /tmp/$PNR[1].jpg (scratch)

      {hidden_keeps("/tmp")}

      1 need, 0 failed, 2 hidden entries

      """
    expect run_survey("# Is /tmp/* wiped?\nerase /tmp/$PNR[1].jpg  # and *.png?\n")
      == CommandResult { exit_code: 0, stdout }
  })
}

test "a need or a step with an invisible character is refused" with scenarios {
  with_kiosk(() => {
    expect run_startup("link /run/scan /data/scan\n", "survive /data/r.db\nerase /run/scan\u{a0}\n")
      == refusal("needs:2: {invisible_advice}")
    contents = "folder /run/lock\nlink \"/run/scan\u{200b}\" /data/scan\n"
    expect run_startup(contents, "erase /run/scan\n") == refusal("steps:2: {invisible_advice}")
  })
}

test "an invisible character may be in a comment, escaped, or a byte order mark" with scenarios {
  with_kiosk(() => {
    stated =
      "\u{feff}# Gate\u{a0}12\nerase $'/run/a\\u00a0b'\nerase /run/lock/café  # pasted\u{a0}\n"
    stdout = """
      ok    erase /run/a\u{a0}b -> /run/a\u{a0}b (scratch)
      ok    erase /run/lock/café -> /run/lock/café (scratch)

      {hidden_keeps("/run")}

      2 needs, 0 failed, 2 hidden entries

      """
    expect run_startup("\u{feff}folder /run/lock  # pasted\u{200b}\n", stated)
      == CommandResult { exit_code: 0, stdout }
  })
}

test "a link whose target is too long for Linux is refused" with scenarios {
  with_kiosk(() => {
    contents = "link /run/longest {"/a".repeat(2047)}b\nlink /run/too-long {"/a".repeat(2048)}\n"
    expect run_startup(contents, "write /run/kiosk.log\n")
      == refusal("steps:2: a link's target can't have more than 4,095 bytes")
  })
}
