// What a restart takes from a path that's read, and what it leaves of one that has to be erased.
import server/scenarios { CommandResult }
import ../main { hidden_keeps, run_startup, run_survey, with_files, with_kiosk }

const only_new = "what was staged here is wiped, and a step only makes a new file"

test "a folder that's read names what a restart wipes from an area inside it" with scenarios {
  paths = [
    "system/opt/app/bin/kiosk",
    "system/opt/app/templates/.keep",
    "templates/pass.html",
    "templates/fonts/bold.ttf",
    "templates/fonts/plain.ttf",
  ]

  with_files(paths, () => {
    stdout = """
      FAIL  read /opt/app/
            after a restart, through /opt/app/templates/fonts: there's nothing to read
              ends at /opt/app/templates/fonts (scratch)
            after a restart, through /opt/app/templates/pass.html: there's nothing to read
              ends at /opt/app/templates/pass.html (scratch)
      ok    read /opt/app/bin/ -> /opt/app/bin (system)

      Hidden beneath /opt/app/templates:
        system/opt/app/templates/.keep

      2 needs, 1 failed, 1 hidden entry

      """
    arguments = "--system system / --scratch templates /opt/app/templates"
    expect run_survey("read /opt/app/\nread /opt/app/bin/\n", arguments)
      == CommandResult { exit_code: 1, stdout }
  })
}

test "only a folder that's read has to keep its staged files" with scenarios {
  with_kiosk(() => {
    stdout = """
      FAIL  read /tmp/
            after a restart, through /tmp/welcome.txt: there's nothing to read
              ends at /tmp/welcome.txt (scratch)
      ok    erase /tmp/ -> /tmp (scratch)
      ok    write /tmp/ -> /tmp (scratch)
      ok    read /data/ -> /data (persistent)

      {hidden_keeps("/tmp")}

      4 needs, 1 failed, 2 hidden entries

      """
    expect run_survey("read /tmp/\nerase /tmp/\nwrite /tmp/\nread /data/\n")
      == CommandResult { exit_code: 1, stdout }
  })
}

test "a file that's staged in scratch space is lost even if a step makes its name" with scenarios {
  paths = [
    "system/data/.keep",
    "system/run/.keep",
    "system/usr/share/profile/Bookmarks",
    "system/usr/share/profile/Preferences",
    "data/spool/old.log",
    "run/app/airports.db",
    "run/app/fares.db",
    "run/app/zones.db",
    "run/profile/Preferences",
  ]

  with_files(paths, () => {
    contents = """
      file /run/app/fares.db
      copy /run/profile /usr/share/profile
      link /data/app/fares /run/app/fares.db

      """
    stated = """
      read /run/app/fares.db
      read /run/app/
      read /data/app/
      read /run/profile/Preferences
      read /run/profile/Bookmarks
      erase /run/app/fares.db

      """
    stdout = """
      FAIL  read /run/app/fares.db
            after a restart: {only_new}
              ends at /run/app/fares.db (scratch)
      FAIL  read /run/app/
            after a restart, through /run/app/airports.db: there's nothing to read
              ends at /run/app/airports.db (scratch)
            after a restart, through /run/app/fares.db: {only_new}
              ends at /run/app/fares.db (scratch)
            after a restart, through /run/app/zones.db: there's nothing to read
              ends at /run/app/zones.db (scratch)
      FAIL  read /data/app/
            after a restart, through /data/app/fares: {only_new}
              link /data/app/fares (persistent, made by steps:3) -> /run/app/fares.db
              ends at /run/app/fares.db (scratch)
      FAIL  read /run/profile/Preferences
            after a restart: {only_new}
              ends at /run/profile/Preferences (scratch)
      ok    read /run/profile/Bookmarks -> /run/profile/Bookmarks (scratch)
      ok    erase /run/app/fares.db -> /run/app/fares.db (scratch)

      {hidden_keeps("/run")}

      6 needs, 4 failed, 2 hidden entries

      """
    expect run_startup(contents, stated) == CommandResult { exit_code: 1, stdout }
  })
}

test "erase fails if its mkdir leaves a folder in persistent storage" with scenarios {
  with_kiosk(() => {
    stated = """
      erase /data/ABC123/../../tmp/scan mkdir
      erase /data/spool/../../tmp/job/scan mkdir
      erase /data/ABC123/scan mkdir
      write /data/ABC123/../../tmp/scan mkdir

      """
    stdout = """
      FAIL  erase /data/ABC123/../../tmp/scan
            at every start: a folder that's made on the way is kept, and has to be erased
              makes /data/ABC123 (persistent)
              ends at /tmp/scan (scratch)
      ok    erase /data/spool/../../tmp/job/scan -> /tmp/job/scan (scratch)
      FAIL  erase /data/ABC123/scan
            at every start: what's written is kept, and has to be erased
              makes /data/ABC123 (persistent)
              ends at /data/ABC123/scan (persistent)
      ok    write /data/ABC123/../../tmp/scan -> /tmp/scan (scratch)

      {hidden_keeps("/tmp")}

      4 needs, 2 failed, 2 hidden entries

      """
    expect run_survey(stated) == CommandResult { exit_code: 1, stdout }
  })
}
