// Where an area can be attached, and what it then hides and provides.
import server/scenarios { CommandResult, write_file }
import ../main { run_areas, run_survey, tmp_areas, with_files, with_kiosk }

test "an area that can't be attached fails the survey" with scenarios {
  with_kiosk(["scratch/session/template"], () => {
    stdout = """
      FAIL  attach data at /tmp/session
            after a restart: there's no folder to attach it to
              ends at /tmp/session (scratch)

      The kiosk can't be assembled, so no needs were checked.

      """
    expect run_survey("read /", "{tmp_areas} --persistent data /tmp/session")
      == CommandResult { exit_code: 1, stdout }
  })
}

test "an area can't cover an earlier one" with scenarios {
  with_files(["system/var/lib/.keep", "data/.keep", "scratch/.keep"], () => {
    stdout = """
      FAIL  attach scratch at /var
            it would cover the area that's already at /var/lib
              ends at /var (system)

      The kiosk can't be assembled, so no needs were checked.

      """
    arguments = "--system system / --persistent data /var/lib --scratch scratch /var"
    expect run_survey("survive /var/lib/receipts.db\n", arguments)
      == CommandResult { exit_code: 1, stdout }
  })
}

test "a step can't make an attachment point" with scenarios {
  with_kiosk(() => {
    write_file("steps", "folder /data/cache")
    result = run_survey("read /", "--startup steps {run_areas} --scratch run /data/cache")
    expect result.exit_code == 1 and result.stdout.starts_with("FAIL  attach run at /data/cache\n")
  })
}

test "an area inside another hides what both of those above it have" with scenarios {
  paths = [
    "system/data/cache/seed.db",
    "system/data/notes.txt",
    "data/cache/old.tmp",
    "data/receipts.db",
    "cache/.keep",
  ]

  with_files(paths, () => {
    stated = "survive /data/\nsurvive /data/receipts.db\nerase /data/cache/page\n"
    stdout = """
      FAIL  survive /data/
            at every start, through /data/cache: what's written vanishes at restart
              ends at /data/cache (scratch)
      ok    survive /data/receipts.db -> /data/receipts.db (persistent)
      ok    erase /data/cache/page -> /data/cache/page (scratch)

      Hidden beneath /data:
        system/data/cache/
        system/data/notes.txt

      Hidden beneath /data/cache:
        data/cache/old.tmp
        system/data/cache/seed.db

      3 needs, 1 failed, 4 hidden entries

      """
    arguments = "--system system / --persistent data /data --scratch cache /data/cache"
    expect run_survey(stated, arguments) == CommandResult { exit_code: 1, stdout }
  })
}

test "a read-only stand-in can be attached at /proc" with scenarios {
  with_files(["root/etc/hosts", "root/proc/.keep", "proc/self/mounts"], () => {
    write_file("steps", "link /etc/mtab ../proc/self/mounts\n")
    stated = "read /etc/\nread /etc/mtab\nsurvive /proc/x mkdir\n"
    stdout = """
      ok    read /etc/ -> /etc (persistent)
      ok    read /etc/mtab -> /proc/self/mounts (system)
      FAIL  survive /proc/x
            at every start: the write fails, because the area is read-only
              ends at /proc/x (system)

      Hidden beneath /proc:
        root/proc/.keep

      3 needs, 1 failed, 1 hidden entry

      """
    arguments = "--persistent root / --system proc /proc --startup steps"
    expect run_survey(stated, arguments) == CommandResult { exit_code: 1, stdout }
  })
}
