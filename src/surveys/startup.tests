// What the startup steps make, and how one that fails is reported.
import server/scenarios { CommandResult }
import ../main { failed_start, hidden_keeps, run_startup, with_files, with_kiosk }

test "needs are judged on the kiosk as the steps leave it" with scenarios {
  with_kiosk(["system/usr/share/.keep"], () => {
    stated = """
      erase /run/lock/printer.lock
      read /run/net/resolv.conf
      survive /run/net/resolv.conf
      read /run/

      """
    stdout = """
      ok    erase /run/lock/printer.lock -> /run/lock/printer.lock (scratch)
      ok    read /run/net/resolv.conf -> /run/net/resolv.conf (scratch)
      FAIL  survive /run/net/resolv.conf
            at every start: what's written vanishes at restart
              ends at /run/net/resolv.conf (scratch)
      FAIL  read /run/
            after a restart, through /run/lock/old.pid: there's nothing to read
              ends at /run/lock/old.pid (scratch)

      {hidden_keeps("/run")}

      4 needs, 2 failed, 2 hidden entries

      """
    expect run_startup("folder /run/lock\nfile /run/net/resolv.conf\nfolder /usr/share/\n", stated)
      == CommandResult { exit_code: 1, stdout }
  })
}

test "a link that a step made is followed, and shown with its line" with scenarios {
  with_kiosk(() => {
    contents = """
      # Receipts
      link /run/state /data/state
      folder /data/state
      link /run/app/scans ../../data/spool

      """
    stated = "survive /run/state/receipts.db\nerase /run/app/scans/passport.jpg\nerase /run/app/\n"
    stdout = """
      ok    survive /run/state/receipts.db -> /data/state/receipts.db (persistent)
      FAIL  erase /run/app/scans/passport.jpg
            at every start: what's written is kept, and has to be erased
              link /run/app/scans (scratch, made by steps:4) -> ../../data/spool
              ends at /data/spool/passport.jpg (persistent)
      FAIL  erase /run/app/
            at every start, through /run/app/scans: what's written is kept, and has to be erased
              link /run/app/scans (scratch, made by steps:4) -> ../../data/spool
              ends at /data/spool (persistent)

      {hidden_keeps("/run")}

      3 needs, 2 failed, 2 hidden entries

      """
    expect run_startup(contents, stated) == CommandResult { exit_code: 1, stdout }
  })
}

test "links that steps make stay inside the kiosk, and may form a loop" with scenarios {
  paths = ["system/data/.keep", "system/run/.keep", "data/spool/old.log", "run/.keep"]
  with_files(paths, () => {
    contents = """
      link /run/a /data/b
      link /data/b ../run/a
      link /run/receipts ../../../data/receipts.db

      """
    stated = """
      write /run/a
      survive /data/spool
      survive /data/spool/old.log/x
      survive /run/receipts
      erase /../../run/scan

      """
    stdout = """
      FAIL  write /run/a
            at every start: too many links, or a loop of them
              link /run/a (scratch, made by steps:1) -> /data/b
              link /data/b (persistent, made by steps:2) -> ../run/a
              ends at /run/a (scratch)
      FAIL  survive /data/spool
            at every start: this is a folder, not a file (a path for a folder ends in /)
              ends at /data/spool (persistent)
      FAIL  survive /data/spool/old.log/x
            at every start: this isn't a folder
              ends at /data/spool/old.log (persistent)
      ok    survive /run/receipts -> /data/receipts.db (persistent)
      ok    erase /../../run/scan -> /run/scan (scratch)

      {hidden_keeps("/run")}

      5 needs, 3 failed, 2 hidden entries

      """
    expect run_startup(contents, stated) == CommandResult { exit_code: 1, stdout }
  })
}

test "only the first step that fails is reported" with scenarios {
  with_kiosk(["system/usr/share/.keep"], () => {
    report = """
      FAIL  steps:3: folder /usr/cache/app
            at every start: this folder can't be made, because the area is read-only
              ends at /usr/cache (system)
      """
    contents = "folder /run/cache\n\nfolder /usr/cache/app\nfile /usr/ready\n"
    expect run_startup(contents, "erase /run/cache/\n") == failed_start(report)
  })
}

test "a step that fails after a restart comes before a later one that fails at the first start"
    with scenarios {
  with_kiosk(() => {
    result = run_startup("link /data/a /run/lock\nfolder /data/a\nfile /run/lock", "read /")
    expect result.stdout.starts_with("FAIL  steps:2: folder /data/a\n      after a restart: ")
  })
}

test "a step fails if something else is staged in its place" with scenarios {
  with_kiosk(() => {
    report = """
      FAIL  steps:1: link /run/lock /data/spool
            at the first start: something else is already here
              ends at /run/lock (scratch)
      """
    expect run_startup("link /run/lock /data/spool\n", "write /run/lock/printer.lock\n")
      == failed_start(report)
  })
}

test "a step that relies on a staged folder in scratch space fails after a restart" with scenarios {
  with_kiosk(() => {
    report = """
      FAIL  steps:2: file /data/lock/printer.lock
            after a restart: a link leads to this missing folder, and mkdir doesn't make a link's target
              link /data/lock (persistent, made by steps:1) -> /run/lock
              ends at /run/lock (scratch)
      """
    contents = "link /data/lock /run/lock\nfile /data/lock/printer.lock\nfolder /run/lock\n"
    expect run_startup(contents, "write /data/lock/printer.lock\n") == failed_start(report)
  })
}

test "what's copied is there at every start" with scenarios {
  profile = ["system/usr/share/profile/Preferences", "system/usr/share/profile/Default/Bookmarks"]
  with_kiosk(profile, () => {
    contents = """
      file /run/profile/Preferences
      copy /run/profile /usr/share/profile
      copy /data/profile /usr/share/profile

      """
    stated = """
      read /run/profile/Default/Bookmarks
      read /run/profile/
      erase /run/profile/
      survive /data/profile/Default/Bookmarks

      """
    stdout = """
      ok    read /run/profile/Default/Bookmarks -> /run/profile/Default/Bookmarks (scratch)
      ok    read /run/profile/ -> /run/profile (scratch)
      ok    erase /run/profile/ -> /run/profile (scratch)
      ok    survive /data/profile/Default/Bookmarks -> /data/profile/Default/Bookmarks (persistent)

      {hidden_keeps("/run")}

      4 needs, 0 failed, 2 hidden entries

      """
    expect run_startup(contents, stated) == CommandResult { exit_code: 0, stdout }
  })
}

test "a copy reports only the first entry that has something else in its place" with scenarios {
  paths = [
    "system/data/.keep",
    "system/run/.keep",
    "system/usr/profile/Cache/index",
    "system/usr/profile/Preferences",
    "system/usr/profile/Zoom",
    "data/profile/Preferences/old",
    "data/profile/Zoom/old",
    "run/.keep",
  ]

  with_files(paths, () => {
    contents = "copy /data/profile /usr/profile\n"
    report = """
      FAIL  steps:1: copy /data/profile /usr/profile
            at every start: something else is already here
              ends at /data/profile/Preferences (persistent)
      """
    expect run_startup(contents, "survive /data/profile/\n") == failed_start(report)
  })
}

test "a folder in persistent storage can't be copied" with scenarios {
  with_kiosk(() => {
    report = """
      FAIL  steps:1: copy /run/spool /data/spool
            at every start: only a folder that's wholly in one read-only area can be copied
              ends at /data/spool (persistent)
      """
    expect run_startup("copy /run/spool /data/spool\n", "erase /run/spool/\n")
      == failed_start(report)
  })
}
