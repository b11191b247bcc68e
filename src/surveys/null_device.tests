// When a kiosk has the null device, and which needs and steps may end there.
import server/scenarios { CommandResult, write_file }
import ../main { failed_start, hidden_keeps, run_startup, run_survey, with_files, with_kiosk }

test "a kiosk with no /dev has no null device" with scenarios {
  with_files(["system/opt/dev/.keep"], () => {
    stdout = """
      FAIL  write /dev/null
            at every start: this folder isn't there
              ends at /dev (system)
      FAIL  read /opt/dev/null
            at every start: there's nothing to read
              ends at /opt/dev/null (system)

      2 needs, 2 failed, 0 hidden entries

      """
    expect run_survey("write /dev/null\nread /opt/dev/null\n", "--system system /")
      == CommandResult { exit_code: 1, stdout }
  })
}

test "a /dev that only a step makes has no null device" with scenarios {
  with_kiosk(() => {
    write_file("steps", "folder /dev")
    result = run_survey("read /dev/null", "--persistent system / --startup steps")
    expect result.exit_code == 1 and result.stdout.contains("ends at /dev/null (persistent)")
  })
}

test "a file that's staged at /dev/null stays a file" with scenarios {
  with_files(["system/dev/null"], () => {
    stdout = """
      FAIL  write /dev/null
            at every start: the write fails, because the area is read-only
              ends at /dev/null (system)
      ok    read /dev/null -> /dev/null (system)

      2 needs, 1 failed, 0 hidden entries

      """
    expect run_survey("write /dev/null\nread /dev/null\n", "--system system /")
      == CommandResult { exit_code: 1, stdout }
  })
}

test "a path that ends at the null device meets its need" with scenarios {
  with_files(["system/dev/.keep"], () => {
    stdout = """
      ok    write /dev/null -> /dev/null (null device)
      ok    erase /dev/../dev/null -> /dev/null (null device)
      ok    read /dev/null -> /dev/null (null device)
      ok    read /dev/ -> /dev (system)

      4 needs, 0 failed, 0 hidden entries

      """
    stated = "write /dev/null\nerase /dev/../dev/null mkdir\nread /dev/null\nread /dev/\n"
    expect run_survey(stated, "--system system /") == CommandResult { exit_code: 0, stdout }
  })
}

test "the null device isn't a folder, and a file beneath /dev is still hidden" with scenarios {
  with_files(["system/dev/null", "dev/.keep"], () => {
    stdout = """
      ok    read /dev/null -> /dev/null (null device)
      FAIL  write /dev/null/
            at every start: this isn't a folder
              ends at /dev/null (null device)
      FAIL  erase /dev/null/cache/page
            at every start: this isn't a folder
              ends at /dev/null (null device)

      Hidden beneath /dev:
        system/dev/null

      3 needs, 2 failed, 1 hidden entry

      """
    stated = "read /dev/null\nwrite /dev/null/\nerase /dev/null/cache/page mkdir\n"
    expect run_survey(stated, "--system system / --scratch dev /dev")
      == CommandResult { exit_code: 1, stdout }
  })
}

test "a link to the null device meets its own need and its folder's" with scenarios {
  with_kiosk(["system/dev/.keep"], () => {
    contents = "link /data/debug.log /dev/null\nlink /run/home/.history ../../dev/null\n"
    stated = """
      write /data/debug.log
      erase /run/home/.history
      write /data/
      erase /run/home/
      read /run/home/
      survive /data/spool/receipts.db

      """
    stdout = """
      ok    write /data/debug.log -> /dev/null (null device)
      ok    erase /run/home/.history -> /dev/null (null device)
      ok    write /data/ -> /data (persistent)
      ok    erase /run/home/ -> /run/home (scratch)
      ok    read /run/home/ -> /run/home (scratch)
      ok    survive /data/spool/receipts.db -> /data/spool/receipts.db (persistent)

      {hidden_keeps("/run")}

      6 needs, 0 failed, 2 hidden entries

      """
    expect run_startup(contents, stated) == CommandResult { exit_code: 0, stdout }
  })
}

test "the rest of a folder with a link to the null device is still checked" with scenarios {
  with_kiosk(["system/dev/.keep"], () => {
    stdout = """
      FAIL  erase /run/home/
            at every start, through /run/home/scans: what's written is kept, and has to be erased
              link /run/home/scans (scratch, made by steps:2) -> /data/spool
              ends at /data/spool (persistent)
      FAIL  write /dev/zero
            at every start: the write fails, because the area is read-only
              ends at /dev/zero (system)
      FAIL  read /run/null
            at every start: there's nothing to read
              ends at /run/null (scratch)

      {hidden_keeps("/run")}

      3 needs, 3 failed, 2 hidden entries

      """
    contents = "link /run/home/.history /dev/null\nlink /run/home/scans /data/spool\n"
    expect run_startup(contents, "erase /run/home/\nwrite /dev/zero\nread /run/null\n")
      == CommandResult { exit_code: 1, stdout }
  })
}

test "nothing survives in the null device, and a copy of it is only a device" with scenarios {
  with_kiosk(["system/dev/.keep"], () => {
    stdout = """
      FAIL  survive /data/receipts.db
            at every start: what's written is thrown away, and has to survive
              link /data/receipts.db (persistent, made by steps:1) -> /dev/null
              ends at /dev/null (null device)
      FAIL  write /run/dev/null
            at every start: this is a device, a pipe or a socket, so a write could go anywhere
              ends at /run/dev/null (scratch)

      {hidden_keeps("/run")}

      2 needs, 2 failed, 2 hidden entries

      """
    contents = "link /data/receipts.db /dev/null\ncopy /run/dev /dev\n"
    expect run_startup(contents, "survive /data/receipts.db\nwrite /run/dev/null\n")
      == CommandResult { exit_code: 1, stdout }
  })
}

test "a step can't make a file in the place of the null device" with scenarios {
  with_kiosk(["system/dev/.keep"], () => {
    report = """
      FAIL  steps:2: file /run/kiosk.log
            at every start: something else is already here
              link /run/kiosk.log (scratch, made by steps:1) -> /dev/null
              ends at /dev/null (null device)
      """
    contents = "link /run/kiosk.log /dev/null\nfile /run/kiosk.log\n"
    expect run_startup(contents, "write /run/kiosk.log\n") == failed_start(report)
  })
}
