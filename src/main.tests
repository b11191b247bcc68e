// Runs the real main on a simulated machine, for the tests here and in surveys/.
import server/scenarios { CommandResult, run_command, write_file }

// Runs a scene on a machine that has an empty file at each of these paths.
pub fn with_files(paths: [Str], scene: fn()) {
  files: List<(Str, [u8])> = paths.map(path => (path, "".bytes))
  scenarios.run(main, autostart: false, files: files, scene)
}

// Stages a small kiosk for `tmp_areas` or `run_areas`, with any `more` files that a test needs.
pub fn with_kiosk(more: [Str] = [], scene: fn()) {
  paths: List<Str> = [
    "system/data/.keep",
    "system/run/.keep",
    "system/tmp/.keep",
    "data/spool/old.log",
    "run/lock/old.pid",
    "scratch/welcome.txt",
  ]

  with_files(paths + more, scene)
}

pub const tmp_areas = "--system system / --persistent data /data --scratch scratch /tmp"
pub const run_areas = "--system system / --persistent data /data --scratch run /run"

pub fn run_survey(needs: Str, arguments: Str = tmp_areas) -> CommandResult {
  write_file("needs", needs)
  run_command("{arguments} needs")
}

pub fn run_startup(steps: Str, needs: Str) -> CommandResult {
  write_file("steps", steps)
  run_survey(needs, "{run_areas} --startup steps")
}

// What a report lists as hidden in the small kiosk, when its scratch space is at this point.
pub fn hidden_keeps(scratch_point: Str) -> Text {
  """
    Hidden beneath /data:
      system/data/.keep

    Hidden beneath {scratch_point}:
      system{scratch_point}/.keep
    """
}

pub fn refusal(message: Str) -> CommandResult {
  CommandResult { exit_code: 2, stderr: "kiosk-survey: {message}\n" }
}

fn failed_start(report: Str) -> CommandResult {
  stdout = "{report}\n\nThe kiosk can't start as planned, so no needs were checked.\n"
  CommandResult { exit_code: 1, stdout }
}

// Three entries are hidden here, counting the folder named old.
const partly_hidden: List<Str> = [
  "system/data/old/seed.db",
  "system/tmp/left\nover",
  "data/receipts.db",
  "scratch/session/template",
]

test "the report has each need, the failing routes and what's hidden" with scenarios {
  with_files(partly_hidden, () => {
    stdout = """
      ok    survive /data/receipts.db -> /data/receipts.db (persistent)
      FAIL  erase /data/scan
            at every start: what's written is kept, and has to be erased
              ends at /data/scan (persistent)
      FAIL  survive /tmp/session/log
            at the first start: what's written vanishes at restart
              ends at /tmp/session/log (scratch)
            after a restart: this folder isn't there
              ends at /tmp/session (scratch)

      Hidden beneath /data:
        system/data/old/
        system/data/old/seed.db

      Hidden beneath /tmp:
        system/tmp/left\\x0aover

      3 needs, 2 failed, 3 hidden entries

      """
    expect run_survey("survive /data/receipts.db\nerase /data/scan\nsurvive /tmp/session/log")
      == CommandResult { exit_code: 1, stdout }
  })
}

test "a route from inside a folder says where it starts" with scenarios {
  with_files(partly_hidden, () => {
    result = run_survey("survive /data/", "--persistent system / --scratch scratch /data/old")
    expect result.exit_code == 1
      and result.stdout.contains("at every start, through /data/old: what's written vanishes")
  })
}

test "hidden files don't fail the survey" with scenarios {
  with_files(partly_hidden, () => {
    result = run_survey("erase /tmp/scan")
    expect result.exit_code == 0 and result.stdout.ends_with("1 need, 0 failed, 3 hidden entries\n")
  })
}

test "an area that can't be attached fails the survey" with scenarios {
  with_kiosk(["scratch/session/template"], () => {
    stdout = """
      FAIL  attach data at /tmp/session
            after a restart: there's no folder to attach it to
              ends at /tmp/session (scratch)

      The kiosk can't be assembled, so no needs were checked.

      """
    expect run_survey("read /", "{tmp_areas} --persistent data /tmp/session")
      == CommandResult { exit_code: 1, stdout }
  })
}

test "one need that fails is enough, wherever it is in the file" with scenarios {
  with_files(partly_hidden, () => {
    var lines = List.filled(3, "erase /tmp/scan")
    lines[each(0..3)] = "erase /data/scan"
    result = run_survey(lines.join("\n"))
    expect result.exit_code == 1
      and result.stdout.ends_with("3 needs, 1 failed, 3 hidden entries\n")
  })
}

test "a folder that's read names what a restart wipes from an area inside it" with scenarios {
  paths = [
    "system/opt/app/bin/kiosk",
    "system/opt/app/templates/.keep",
    "templates/pass.html",
    "templates/fonts/bold.ttf",
    "templates/fonts/plain.ttf",
  ]

  with_files(paths, () => {
    stdout = """
      FAIL  read /opt/app/
            after a restart, through /opt/app/templates/fonts: there's nothing to read
              ends at /opt/app/templates/fonts (scratch)
            after a restart, through /opt/app/templates/pass.html: there's nothing to read
              ends at /opt/app/templates/pass.html (scratch)
      ok    read /opt/app/bin/ -> /opt/app/bin (system)

      Hidden beneath /opt/app/templates:
        system/opt/app/templates/.keep

      2 needs, 1 failed, 1 hidden entry

      """
    arguments = "--system system / --scratch templates /opt/app/templates"
    expect run_survey("read /opt/app/\nread /opt/app/bin/\n", arguments)
      == CommandResult { exit_code: 1, stdout }
  })
}

test "only a folder that's read has to keep its staged files" with scenarios {
  with_kiosk(() => {
    stdout = """
      FAIL  read /tmp/
            after a restart, through /tmp/welcome.txt: there's nothing to read
              ends at /tmp/welcome.txt (scratch)
      ok    erase /tmp/ -> /tmp (scratch)
      ok    write /tmp/ -> /tmp (scratch)
      ok    read /data/ -> /data (persistent)

      {hidden_keeps("/tmp")}

      4 needs, 1 failed, 2 hidden entries

      """
    expect run_survey("read /tmp/\nerase /tmp/\nwrite /tmp/\nread /data/\n")
      == CommandResult { exit_code: 1, stdout }
  })
}

test "erase fails if its mkdir leaves a folder in persistent storage" with scenarios {
  with_kiosk(() => {
    stated = """
      erase /data/ABC123/../../tmp/scan mkdir
      erase /data/spool/../../tmp/job/scan mkdir
      erase /data/ABC123/scan mkdir
      write /data/ABC123/../../tmp/scan mkdir

      """
    stdout = """
      FAIL  erase /data/ABC123/../../tmp/scan
            at every start: a folder that's made on the way is kept, and has to be erased
              makes /data/ABC123 (persistent)
              ends at /tmp/scan (scratch)
      ok    erase /data/spool/../../tmp/job/scan -> /tmp/job/scan (scratch)
      FAIL  erase /data/ABC123/scan
            at every start: what's written is kept, and has to be erased
              makes /data/ABC123 (persistent)
              ends at /data/ABC123/scan (persistent)
      ok    write /data/ABC123/../../tmp/scan -> /tmp/scan (scratch)

      {hidden_keeps("/tmp")}

      4 needs, 2 failed, 2 hidden entries

      """
    expect run_survey(stated) == CommandResult { exit_code: 1, stdout }
  })
}

test "needs are judged on the kiosk as the steps leave it" with scenarios {
  with_kiosk(["system/usr/share/.keep"], () => {
    stated = """
      erase /run/lock/printer.lock
      read /run/net/resolv.conf
      survive /run/net/resolv.conf
      read /run/

      """
    stdout = """
      ok    erase /run/lock/printer.lock -> /run/lock/printer.lock (scratch)
      ok    read /run/net/resolv.conf -> /run/net/resolv.conf (scratch)
      FAIL  survive /run/net/resolv.conf
            at every start: what's written vanishes at restart
              ends at /run/net/resolv.conf (scratch)
      FAIL  read /run/
            after a restart, through /run/lock/old.pid: there's nothing to read
              ends at /run/lock/old.pid (scratch)

      {hidden_keeps("/run")}

      4 needs, 2 failed, 2 hidden entries

      """
    expect run_startup("folder /run/lock\nfile /run/net/resolv.conf\nfolder /usr/share/\n", stated)
      == CommandResult { exit_code: 1, stdout }
  })
}

test "a link that a step made is followed, and shown with its line" with scenarios {
  with_kiosk(() => {
    contents = """
      # Receipts
      link /run/state /data/state
      folder /data/state
      link /run/app/scans ../../data/spool

      """
    stated = "survive /run/state/receipts.db\nerase /run/app/scans/passport.jpg\nerase /run/app/\n"
    stdout = """
      ok    survive /run/state/receipts.db -> /data/state/receipts.db (persistent)
      FAIL  erase /run/app/scans/passport.jpg
            at every start: what's written is kept, and has to be erased
              link /run/app/scans (scratch, made by steps:4) -> ../../data/spool
              ends at /data/spool/passport.jpg (persistent)
      FAIL  erase /run/app/
            at every start, through /run/app/scans: what's written is kept, and has to be erased
              link /run/app/scans (scratch, made by steps:4) -> ../../data/spool
              ends at /data/spool (persistent)

      {hidden_keeps("/run")}

      3 needs, 2 failed, 2 hidden entries

      """
    expect run_startup(contents, stated) == CommandResult { exit_code: 1, stdout }
  })
}

test "only the first step that fails is reported" with scenarios {
  with_kiosk(["system/usr/share/.keep"], () => {
    report = """
      FAIL  steps:3: folder /usr/cache/app
            at every start: this folder can't be made, because the area is read-only
              ends at /usr/cache (system)
      """
    contents = "folder /run/cache\n\nfolder /usr/cache/app\nfile /usr/ready\n"
    expect run_startup(contents, "erase /run/cache/\n") == failed_start(report)
  })
}

test "a step fails if something else is staged in its place" with scenarios {
  with_kiosk(() => {
    report = """
      FAIL  steps:1: link /run/lock /data/spool
            at the first start: something else is already here
              ends at /run/lock (scratch)
      """
    expect run_startup("link /run/lock /data/spool\n", "write /run/lock/printer.lock\n")
      == failed_start(report)
  })
}

test "a step that relies on a staged folder in scratch space fails after a restart" with scenarios {
  with_kiosk(() => {
    report = """
      FAIL  steps:2: file /data/lock/printer.lock
            after a restart: a link leads to this missing folder, and mkdir doesn't make a link's target
              link /data/lock (persistent, made by steps:1) -> /run/lock
              ends at /run/lock (scratch)
      """
    contents = "link /data/lock /run/lock\nfile /data/lock/printer.lock\nfolder /run/lock\n"
    expect run_startup(contents, "write /data/lock/printer.lock\n") == failed_start(report)
  })
}

test "a step that fails after a restart comes before a later one that fails at the first start"
    with scenarios {
  with_kiosk(() => {
    result = run_startup("link /data/a /run/lock\nfolder /data/a\nfile /run/lock", "read /")
    expect result.stdout.starts_with("FAIL  steps:2: folder /data/a\n      after a restart: ")
  })
}

test "a step can't make an attachment point" with scenarios {
  with_kiosk(() => {
    write_file("steps", "folder /data/cache")
    result = run_survey("read /", "--startup steps {run_areas} --scratch run /data/cache")
    expect result.exit_code == 1 and result.stdout.starts_with("FAIL  attach run at /data/cache\n")
  })
}

test "what's copied is there at every start" with scenarios {
  profile = ["system/usr/share/profile/Preferences", "system/usr/share/profile/Default/Bookmarks"]
  with_kiosk(profile, () => {
    contents = """
      file /run/profile/Preferences
      copy /run/profile /usr/share/profile
      copy /data/profile /usr/share/profile

      """
    stated = """
      read /run/profile/Default/Bookmarks
      read /run/profile/
      erase /run/profile/
      survive /data/profile/Default/Bookmarks

      """
    stdout = """
      ok    read /run/profile/Default/Bookmarks -> /run/profile/Default/Bookmarks (scratch)
      ok    read /run/profile/ -> /run/profile (scratch)
      ok    erase /run/profile/ -> /run/profile (scratch)
      ok    survive /data/profile/Default/Bookmarks -> /data/profile/Default/Bookmarks (persistent)

      {hidden_keeps("/run")}

      4 needs, 0 failed, 2 hidden entries

      """
    expect run_startup(contents, stated) == CommandResult { exit_code: 0, stdout }
  })
}

test "a folder in persistent storage can't be copied" with scenarios {
  with_kiosk(() => {
    report = """
      FAIL  steps:1: copy /run/spool /data/spool
            at every start: only a folder that's wholly in one read-only area can be copied
              ends at /data/spool (persistent)
      """
    expect run_startup("copy /run/spool /data/spool\n", "erase /run/spool/\n")
      == failed_start(report)
  })
}

test "a step can't make a file in the place of the null device" with scenarios {
  with_kiosk(["system/dev/.keep"], () => {
    report = """
      FAIL  steps:2: file /run/kiosk.log
            at every start: something else is already here
              link /run/kiosk.log (scratch, made by steps:1) -> /dev/null
              ends at /dev/null (null device)
      """
    contents = "link /run/kiosk.log /dev/null\nfile /run/kiosk.log\n"
    expect run_startup(contents, "write /run/kiosk.log\n") == failed_start(report)
  })
}

test "the null device isn't a folder, and a file beneath /dev is still hidden" with scenarios {
  with_files(["system/dev/null", "dev/.keep"], () => {
    stdout = """
      ok    read /dev/null -> /dev/null (null device)
      FAIL  write /dev/null/
            at every start: this isn't a folder
              ends at /dev/null (null device)
      FAIL  erase /dev/null/cache/page
            at every start: this isn't a folder
              ends at /dev/null (null device)

      Hidden beneath /dev:
        system/dev/null

      3 needs, 2 failed, 1 hidden entry

      """
    stated = "read /dev/null\nwrite /dev/null/\nerase /dev/null/cache/page mkdir\n"
    expect run_survey(stated, "--system system / --scratch dev /dev")
      == CommandResult { exit_code: 1, stdout }
  })
}

test "a file that's staged at /dev/null stays a file" with scenarios {
  with_files(["system/dev/null"], () => {
    stdout = """
      FAIL  write /dev/null
            at every start: the write fails, because the area is read-only
              ends at /dev/null (system)
      ok    read /dev/null -> /dev/null (system)

      2 needs, 1 failed, 0 hidden entries

      """
    expect run_survey("write /dev/null\nread /dev/null\n", "--system system /")
      == CommandResult { exit_code: 1, stdout }
  })
}

test "a kiosk with no /dev has no null device" with scenarios {
  with_files(["system/opt/dev/.keep"], () => {
    stdout = """
      FAIL  write /dev/null
            at every start: this folder isn't there
              ends at /dev (system)
      FAIL  read /opt/dev/null
            at every start: there's nothing to read
              ends at /opt/dev/null (system)

      2 needs, 2 failed, 0 hidden entries

      """
    expect run_survey("write /dev/null\nread /opt/dev/null\n", "--system system /")
      == CommandResult { exit_code: 1, stdout }
  })
}

test "a /dev that only a step makes has no null device" with scenarios {
  with_kiosk(() => {
    write_file("steps", "folder /dev")
    result = run_survey("read /dev/null", "--persistent system / --startup steps")
    expect result.exit_code == 1 and result.stdout.contains("ends at /dev/null (persistent)")
  })
}

test "a path that ends at the null device meets its need" with scenarios {
  with_files(["system/dev/.keep"], () => {
    stdout = """
      ok    write /dev/null -> /dev/null (null device)
      ok    erase /dev/../dev/null -> /dev/null (null device)
      ok    read /dev/null -> /dev/null (null device)
      ok    read /dev/ -> /dev (system)

      4 needs, 0 failed, 0 hidden entries

      """
    stated = "write /dev/null\nerase /dev/../dev/null mkdir\nread /dev/null\nread /dev/\n"
    expect run_survey(stated, "--system system /") == CommandResult { exit_code: 0, stdout }
  })
}

test "a link to the null device meets its own need and its folder's" with scenarios {
  with_kiosk(["system/dev/.keep"], () => {
    contents = "link /data/debug.log /dev/null\nlink /run/home/.history ../../dev/null\n"
    stated = """
      write /data/debug.log
      erase /run/home/.history
      write /data/
      erase /run/home/
      read /run/home/
      survive /data/spool/receipts.db

      """
    stdout = """
      ok    write /data/debug.log -> /dev/null (null device)
      ok    erase /run/home/.history -> /dev/null (null device)
      ok    write /data/ -> /data (persistent)
      ok    erase /run/home/ -> /run/home (scratch)
      ok    read /run/home/ -> /run/home (scratch)
      ok    survive /data/spool/receipts.db -> /data/spool/receipts.db (persistent)

      {hidden_keeps("/run")}

      6 needs, 0 failed, 2 hidden entries

      """
    expect run_startup(contents, stated) == CommandResult { exit_code: 0, stdout }
  })
}

test "the rest of a folder with a link to the null device is still checked" with scenarios {
  with_kiosk(["system/dev/.keep"], () => {
    stdout = """
      FAIL  erase /run/home/
            at every start, through /run/home/scans: what's written is kept, and has to be erased
              link /run/home/scans (scratch, made by steps:2) -> /data/spool
              ends at /data/spool (persistent)
      FAIL  write /dev/zero
            at every start: the write fails, because the area is read-only
              ends at /dev/zero (system)
      FAIL  read /run/null
            at every start: there's nothing to read
              ends at /run/null (scratch)

      {hidden_keeps("/run")}

      3 needs, 3 failed, 2 hidden entries

      """
    contents = "link /run/home/.history /dev/null\nlink /run/home/scans /data/spool\n"
    expect run_startup(contents, "erase /run/home/\nwrite /dev/zero\nread /run/null\n")
      == CommandResult { exit_code: 1, stdout }
  })
}

test "nothing survives in the null device, and a copy of it is only a device" with scenarios {
  with_kiosk(["system/dev/.keep"], () => {
    stdout = """
      FAIL  survive /data/receipts.db
            at every start: what's written is thrown away, and has to survive
              link /data/receipts.db (persistent, made by steps:1) -> /dev/null
              ends at /dev/null (null device)
      FAIL  write /run/dev/null
            at every start: this is a device, a pipe or a socket, so a write could go anywhere
              ends at /run/dev/null (scratch)

      {hidden_keeps("/run")}

      2 needs, 2 failed, 2 hidden entries

      """
    contents = "link /data/receipts.db /dev/null\ncopy /run/dev /dev\n"
    expect run_startup(contents, "survive /data/receipts.db\nwrite /run/dev/null\n")
      == CommandResult { exit_code: 1, stdout }
  })
}

const keeps_devices = "Linux keeps its devices here, so a write could go anywhere"

test "a write that ends in /dev isn't taken for a new file" with scenarios {
  with_files(["root/dev/.keep", "root/opt/dev/.keep"], () => {
    write_file("steps", "link /var/log/app.log /dev/stdout\nlink /var/cache/debug.log /dev/null\n")
    stated = """
      survive /var/log/app.log
      survive /var/log/
      survive /dev/shm/r.db mkdir
      write /var/cache/
      survive /opt/dev/r.db
      survive /devices.db

      """
    stdout = """
      FAIL  survive /var/log/app.log
            at every start: {keeps_devices}
              link /var/log/app.log (persistent, made by steps:1) -> /dev/stdout
              ends at /dev/stdout (persistent)
      FAIL  survive /var/log/
            at every start, through /var/log/app.log: {keeps_devices}
              link /var/log/app.log (persistent, made by steps:1) -> /dev/stdout
              ends at /dev/stdout (persistent)
      FAIL  survive /dev/shm/r.db
            at every start: {keeps_devices}
              makes /dev/shm (persistent)
              ends at /dev/shm/r.db (persistent)
      ok    write /var/cache/ -> /var/cache (persistent)
      ok    survive /opt/dev/r.db -> /opt/dev/r.db (persistent)
      ok    survive /devices.db -> /devices.db (persistent)

      6 needs, 3 failed, 0 hidden entries

      """
    expect run_survey(stated, "--persistent root / --startup steps")
      == CommandResult { exit_code: 1, stdout }
  })
}

test "in scratch space at /dev, only /dev/shm and the null device can be written" with scenarios {
  with_files(["system/dev/.keep", "dev/.keep"], () => {
    write_file("steps", "folder /dev/shm\nfolder /dev/usb\n")
    stated = """
      erase /dev/mmcblk0p3
      write /dev/usb/lp0
      erase /dev/
      survive /dev/zero
      erase /dev/shm/
      erase /dev/shm/job/scan mkdir
      erase /dev/null
      read /dev/usb/

      """
    stdout = """
      FAIL  erase /dev/mmcblk0p3
            at every start: {keeps_devices}
              ends at /dev/mmcblk0p3 (scratch)
      FAIL  write /dev/usb/lp0
            at every start: {keeps_devices}
              ends at /dev/usb/lp0 (scratch)
      FAIL  erase /dev/
            at every start: {keeps_devices}
              ends at /dev (scratch)
      FAIL  survive /dev/zero
            at every start: what's written vanishes at restart
              ends at /dev/zero (scratch)
      ok    erase /dev/shm/ -> /dev/shm (scratch)
      ok    erase /dev/shm/job/scan -> /dev/shm/job/scan (scratch)
      ok    erase /dev/null -> /dev/null (null device)
      ok    read /dev/usb/ -> /dev/usb (scratch)

      Hidden beneath /dev:
        system/dev/.keep

      8 needs, 4 failed, 1 hidden entry

      """
    expect run_survey(stated, "--system system / --scratch dev /dev --startup steps")
      == CommandResult { exit_code: 1, stdout }
  })
}

test "a write fails at a file in /dev, and at /dev inside a need's folder" with scenarios {
  with_files(["root/dev/null", "root/var/r.db"], () => {
    stdout = """
      FAIL  survive /dev/null
            at every start: {keeps_devices}
              ends at /dev/null (persistent)
      FAIL  write /
            at every start, through /dev: {keeps_devices}
              ends at /dev (persistent)
      ok    read /dev/null -> /dev/null (persistent)
      ok    survive /dev/../var/r.db -> /var/r.db (persistent)

      4 needs, 2 failed, 0 hidden entries

      """
    stated = "survive /dev/null\nwrite /\nread /dev/null\nsurvive /dev/../var/r.db\n"
    expect run_survey(stated, "--persistent root /") == CommandResult { exit_code: 1, stdout }
  })
}

const only_new = "what was staged here is wiped, and a step only makes a new file"

test "a file that's staged in scratch space is lost even if a step makes its name" with scenarios {
  paths = [
    "system/data/.keep",
    "system/run/.keep",
    "system/usr/share/profile/Bookmarks",
    "system/usr/share/profile/Preferences",
    "data/spool/old.log",
    "run/app/airports.db",
    "run/app/fares.db",
    "run/app/zones.db",
    "run/profile/Preferences",
  ]

  with_files(paths, () => {
    contents = """
      file /run/app/fares.db
      copy /run/profile /usr/share/profile
      link /data/app/fares /run/app/fares.db

      """
    stated = """
      read /run/app/fares.db
      read /run/app/
      read /data/app/
      read /run/profile/Preferences
      read /run/profile/Bookmarks
      erase /run/app/fares.db

      """
    stdout = """
      FAIL  read /run/app/fares.db
            after a restart: {only_new}
              ends at /run/app/fares.db (scratch)
      FAIL  read /run/app/
            after a restart, through /run/app/airports.db: there's nothing to read
              ends at /run/app/airports.db (scratch)
            after a restart, through /run/app/fares.db: {only_new}
              ends at /run/app/fares.db (scratch)
            after a restart, through /run/app/zones.db: there's nothing to read
              ends at /run/app/zones.db (scratch)
      FAIL  read /data/app/
            after a restart, through /data/app/fares: {only_new}
              link /data/app/fares (persistent, made by steps:3) -> /run/app/fares.db
              ends at /run/app/fares.db (scratch)
      FAIL  read /run/profile/Preferences
            after a restart: {only_new}
              ends at /run/profile/Preferences (scratch)
      ok    read /run/profile/Bookmarks -> /run/profile/Bookmarks (scratch)
      ok    erase /run/app/fares.db -> /run/app/fares.db (scratch)

      {hidden_keeps("/run")}

      6 needs, 4 failed, 2 hidden entries

      """
    expect run_startup(contents, stated) == CommandResult { exit_code: 1, stdout }
  })
}
