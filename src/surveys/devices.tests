// A write that ends in /dev fails, since Linux may have a device there whatever is staged.
import server/scenarios { CommandResult, write_file }
import ../main { run_survey, with_files }

const keeps_devices = "Linux keeps its devices here, so a write could go anywhere"

test "a write that ends in /dev isn't taken for a new file" with scenarios {
  with_files(["root/dev/.keep", "root/opt/dev/.keep"], () => {
    write_file("steps", "link /var/log/app.log /dev/stdout\nlink /var/cache/debug.log /dev/null\n")
    stated = """
      survive /var/log/app.log
      survive /var/log/
      survive /dev/shm/r.db mkdir
      write /var/cache/
      survive /opt/dev/r.db
      survive /devices.db

      """
    stdout = """
      FAIL  survive /var/log/app.log
            at every start: {keeps_devices}
              link /var/log/app.log (persistent, made by steps:1) -> /dev/stdout
              ends at /dev/stdout (persistent)
      FAIL  survive /var/log/
            at every start, through /var/log/app.log: {keeps_devices}
              link /var/log/app.log (persistent, made by steps:1) -> /dev/stdout
              ends at /dev/stdout (persistent)
      FAIL  survive /dev/shm/r.db
            at every start: {keeps_devices}
              makes /dev/shm (persistent)
              ends at /dev/shm/r.db (persistent)
      ok    write /var/cache/ -> /var/cache (persistent)
      ok    survive /opt/dev/r.db -> /opt/dev/r.db (persistent)
      ok    survive /devices.db -> /devices.db (persistent)

      6 needs, 3 failed, 0 hidden entries

      """
    expect run_survey(stated, "--persistent root / --startup steps")
      == CommandResult { exit_code: 1, stdout }
  })
}

test "in scratch space at /dev, only /dev/shm and the null device can be written" with scenarios {
  with_files(["system/dev/.keep", "dev/.keep"], () => {
    write_file("steps", "folder /dev/shm\nfolder /dev/usb\n")
    stated = """
      erase /dev/mmcblk0p3
      write /dev/usb/lp0
      erase /dev/
      survive /dev/zero
      erase /dev/shm/
      erase /dev/shm/job/scan mkdir
      erase /dev/null
      read /dev/usb/

      """
    stdout = """
      FAIL  erase /dev/mmcblk0p3
            at every start: {keeps_devices}
              ends at /dev/mmcblk0p3 (scratch)
      FAIL  write /dev/usb/lp0
            at every start: {keeps_devices}
              ends at /dev/usb/lp0 (scratch)
      FAIL  erase /dev/
            at every start: {keeps_devices}
              ends at /dev (scratch)
      FAIL  survive /dev/zero
            at every start: what's written vanishes at restart
              ends at /dev/zero (scratch)
      ok    erase /dev/shm/ -> /dev/shm (scratch)
      ok    erase /dev/shm/job/scan -> /dev/shm/job/scan (scratch)
      ok    erase /dev/null -> /dev/null (null device)
      ok    read /dev/usb/ -> /dev/usb (scratch)

      Hidden beneath /dev:
        system/dev/.keep

      8 needs, 4 failed, 1 hidden entry

      """
    expect run_survey(stated, "--system system / --scratch dev /dev --startup steps")
      == CommandResult { exit_code: 1, stdout }
  })
}

test "a write fails at a file in /dev, and at /dev inside a need's folder" with scenarios {
  with_files(["root/dev/null", "root/var/r.db"], () => {
    stdout = """
      FAIL  survive /dev/null
            at every start: {keeps_devices}
              ends at /dev/null (persistent)
      FAIL  write /
            at every start, through /dev: {keeps_devices}
              ends at /dev (persistent)
      ok    read /dev/null -> /dev/null (persistent)
      ok    survive /dev/../var/r.db -> /var/r.db (persistent)

      4 needs, 2 failed, 0 hidden entries

      """
    stated = "survive /dev/null\nwrite /\nread /dev/null\nsurvive /dev/../var/r.db\n"
    expect run_survey(stated, "--persistent root /") == CommandResult { exit_code: 1, stdout }
  })
}

test "a file named dev fails its folder only in the root" with scenarios {
  with_files(["root/dev", "root/motd", "root/var/dev"], () => {
    stated = "survive /\nread /\nsurvive /var/\n"
    stdout = """
      FAIL  survive /
            at every start, through /dev: {keeps_devices}
              ends at /dev (persistent)
      ok    read / -> / (persistent)
      ok    survive /var/ -> /var (persistent)

      3 needs, 1 failed, 0 hidden entries

      """
    expect run_survey(stated, "--persistent root /") == CommandResult { exit_code: 1, stdout }
  })
}

test "mkdir may pass through /dev, since the rule goes by where a path ends" with scenarios {
  with_files(["root/dev/.keep", "root/data/.keep"], () => {
    stated = """
      write /dev/new/../../data/a mkdir
      erase /dev/new/../null mkdir
      write /dev/new/a mkdir

      """
    stdout = """
      ok    write /dev/new/../../data/a -> /data/a (persistent)
      FAIL  erase /dev/new/../null
            at every start: a folder that's made on the way is kept, and has to be erased
              makes /dev/new (persistent)
              ends at /dev/null (null device)
      FAIL  write /dev/new/a
            at every start: {keeps_devices}
              makes /dev/new (persistent)
              ends at /dev/new/a (persistent)

      3 needs, 2 failed, 0 hidden entries

      """
    expect run_survey(stated, "--persistent root /") == CommandResult { exit_code: 1, stdout }
  })
}
