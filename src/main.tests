// Runs the real main on a simulated machine, for the tests here and in surveys/.
import server/scenarios { CommandResult, run_command, write_file }

// Runs a scene on a machine that has an empty file at each of these paths.
pub fn with_files(paths: [Str], scene: fn()) {
  files: List<(Str, [u8])> = paths.map(path => (path, "".bytes))
  scenarios.run(main, autostart: false, files: files, scene)
}

// Stages a small kiosk for `tmp_areas` or `run_areas`, with any `more` files that a test needs.
pub fn with_kiosk(more: [Str] = [], scene: fn()) {
  paths: List<Str> = [
    "system/data/.keep",
    "system/run/.keep",
    "system/tmp/.keep",
    "data/spool/old.log",
    "run/lock/old.pid",
    "scratch/welcome.txt",
  ]

  with_files(paths + more, scene)
}

pub const tmp_areas = "--system system / --persistent data /data --scratch scratch /tmp"
pub const run_areas = "--system system / --persistent data /data --scratch run /run"

pub fn run_survey(needs: Str, arguments: Str = tmp_areas) -> CommandResult {
  write_file("needs", needs)
  run_command("{arguments} needs")
}

pub fn run_startup(steps: Str, needs: Str) -> CommandResult {
  write_file("steps", steps)
  run_survey(needs, "{run_areas} --startup steps")
}

// What a report lists as hidden in the small kiosk, when its scratch space is at this point.
pub fn hidden_keeps(scratch_point: Str) -> Text {
  """
    Hidden beneath /data:
      system/data/.keep

    Hidden beneath {scratch_point}:
      system{scratch_point}/.keep
    """
}

pub fn refusal(message: Str) -> CommandResult {
  CommandResult { exit_code: 2, stderr: "kiosk-survey: {message}\n" }
}

pub fn failed_start(report: Str) -> CommandResult {
  stdout = "{report}\n\nThe kiosk can't start as planned, so no needs were checked.\n"
  CommandResult { exit_code: 1, stdout }
}

// Three entries are hidden here, counting the folder named old.
const partly_hidden: List<Str> = [
  "system/data/old/seed.db",
  "system/tmp/left\nover",
  "data/receipts.db",
  "scratch/session/template",
]

test "the report has each need, the failing routes and what's hidden" with scenarios {
  with_files(partly_hidden, () => {
    stdout = """
      ok    survive /data/receipts.db -> /data/receipts.db (persistent)
      FAIL  erase /data/scan
            at every start: what's written is kept, and has to be erased
              ends at /data/scan (persistent)
      FAIL  survive /tmp/session/log
            at the first start: what's written vanishes at restart
              ends at /tmp/session/log (scratch)
            after a restart: this folder isn't there
              ends at /tmp/session (scratch)

      Hidden beneath /data:
        system/data/old/
        system/data/old/seed.db

      Hidden beneath /tmp:
        system/tmp/left\\x0aover

      3 needs, 2 failed, 3 hidden entries

      """
    expect run_survey("survive /data/receipts.db\nerase /data/scan\nsurvive /tmp/session/log")
      == CommandResult { exit_code: 1, stdout }
  })
}

test "a route from inside a folder says where it starts" with scenarios {
  with_files(partly_hidden, () => {
    result = run_survey("survive /data/", "--persistent system / --scratch scratch /data/old")
    expect result.exit_code == 1
      and result.stdout.contains("at every start, through /data/old: what's written vanishes")
  })
}

test "hidden files don't fail the survey" with scenarios {
  with_files(partly_hidden, () => {
    result = run_survey("erase /tmp/scan")
    expect result.exit_code == 0 and result.stdout.ends_with("1 need, 0 failed, 3 hidden entries\n")
  })
}

test "an area that can't be attached fails the survey" with scenarios {
  with_kiosk(["scratch/session/template"], () => {
    stdout = """
      FAIL  attach data at /tmp/session
            after a restart: there's no folder to attach it to
              ends at /tmp/session (scratch)

      The kiosk can't be assembled, so no needs were checked.

      """
    expect run_survey("read /", "{tmp_areas} --persistent data /tmp/session")
      == CommandResult { exit_code: 1, stdout }
  })
}

test "one need that fails is enough, wherever it is in the file" with scenarios {
  with_files(partly_hidden, () => {
    var lines = List.filled(3, "erase /tmp/scan")
    lines[each(0..3)] = "erase /data/scan"
    result = run_survey(lines.join("\n"))
    expect result.exit_code == 1
      and result.stdout.ends_with("3 needs, 1 failed, 3 hidden entries\n")
  })
}

test "a folder that's read names what a restart wipes from an area inside it" with scenarios {
  paths = [
    "system/opt/app/bin/kiosk",
    "system/opt/app/templates/.keep",
    "templates/pass.html",
    "templates/fonts/bold.ttf",
    "templates/fonts/plain.ttf",
  ]

  with_files(paths, () => {
    stdout = """
      FAIL  read /opt/app/
            after a restart, through /opt/app/templates/fonts: there's nothing to read
              ends at /opt/app/templates/fonts (scratch)
            after a restart, through /opt/app/templates/pass.html: there's nothing to read
              ends at /opt/app/templates/pass.html (scratch)
      ok    read /opt/app/bin/ -> /opt/app/bin (system)

      Hidden beneath /opt/app/templates:
        system/opt/app/templates/.keep

      2 needs, 1 failed, 1 hidden entry

      """
    arguments = "--system system / --scratch templates /opt/app/templates"
    expect run_survey("read /opt/app/\nread /opt/app/bin/\n", arguments)
      == CommandResult { exit_code: 1, stdout }
  })
}

test "only a folder that's read has to keep its staged files" with scenarios {
  with_kiosk(() => {
    stdout = """
      FAIL  read /tmp/
            after a restart, through /tmp/welcome.txt: there's nothing to read
              ends at /tmp/welcome.txt (scratch)
      ok    erase /tmp/ -> /tmp (scratch)
      ok    write /tmp/ -> /tmp (scratch)
      ok    read /data/ -> /data (persistent)

      {hidden_keeps("/tmp")}

      4 needs, 1 failed, 2 hidden entries

      """
    expect run_survey("read /tmp/\nerase /tmp/\nwrite /tmp/\nread /data/\n")
      == CommandResult { exit_code: 1, stdout }
  })
}

test "erase fails if its mkdir leaves a folder in persistent storage" with scenarios {
  with_kiosk(() => {
    stated = """
      erase /data/ABC123/../../tmp/scan mkdir
      erase /data/spool/../../tmp/job/scan mkdir
      erase /data/ABC123/scan mkdir
      write /data/ABC123/../../tmp/scan mkdir

      """
    stdout = """
      FAIL  erase /data/ABC123/../../tmp/scan
            at every start: a folder that's made on the way is kept, and has to be erased
              makes /data/ABC123 (persistent)
              ends at /tmp/scan (scratch)
      ok    erase /data/spool/../../tmp/job/scan -> /tmp/job/scan (scratch)
      FAIL  erase /data/ABC123/scan
            at every start: what's written is kept, and has to be erased
              makes /data/ABC123 (persistent)
              ends at /data/ABC123/scan (persistent)
      ok    write /data/ABC123/../../tmp/scan -> /tmp/scan (scratch)

      {hidden_keeps("/tmp")}

      4 needs, 2 failed, 2 hidden entries

      """
    expect run_survey(stated) == CommandResult { exit_code: 1, stdout }
  })
}

test "a step can't make an attachment point" with scenarios {
  with_kiosk(() => {
    write_file("steps", "folder /data/cache")
    result = run_survey("read /", "--startup steps {run_areas} --scratch run /data/cache")
    expect result.exit_code == 1 and result.stdout.starts_with("FAIL  attach run at /data/cache\n")
  })
}

const only_new = "what was staged here is wiped, and a step only makes a new file"

test "a file that's staged in scratch space is lost even if a step makes its name" with scenarios {
  paths = [
    "system/data/.keep",
    "system/run/.keep",
    "system/usr/share/profile/Bookmarks",
    "system/usr/share/profile/Preferences",
    "data/spool/old.log",
    "run/app/airports.db",
    "run/app/fares.db",
    "run/app/zones.db",
    "run/profile/Preferences",
  ]

  with_files(paths, () => {
    contents = """
      file /run/app/fares.db
      copy /run/profile /usr/share/profile
      link /data/app/fares /run/app/fares.db

      """
    stated = """
      read /run/app/fares.db
      read /run/app/
      read /data/app/
      read /run/profile/Preferences
      read /run/profile/Bookmarks
      erase /run/app/fares.db

      """
    stdout = """
      FAIL  read /run/app/fares.db
            after a restart: {only_new}
              ends at /run/app/fares.db (scratch)
      FAIL  read /run/app/
            after a restart, through /run/app/airports.db: there's nothing to read
              ends at /run/app/airports.db (scratch)
            after a restart, through /run/app/fares.db: {only_new}
              ends at /run/app/fares.db (scratch)
            after a restart, through /run/app/zones.db: there's nothing to read
              ends at /run/app/zones.db (scratch)
      FAIL  read /data/app/
            after a restart, through /data/app/fares: {only_new}
              link /data/app/fares (persistent, made by steps:3) -> /run/app/fares.db
              ends at /run/app/fares.db (scratch)
      FAIL  read /run/profile/Preferences
            after a restart: {only_new}
              ends at /run/profile/Preferences (scratch)
      ok    read /run/profile/Bookmarks -> /run/profile/Bookmarks (scratch)
      ok    erase /run/app/fares.db -> /run/app/fares.db (scratch)

      {hidden_keeps("/run")}

      6 needs, 4 failed, 2 hidden entries

      """
    expect run_startup(contents, stated) == CommandResult { exit_code: 1, stdout }
  })
}
