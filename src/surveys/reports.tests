// What a report has in it, and which exit code goes with it.
import server/scenarios { CommandResult }
import ../main { run_survey, with_files }

// Three entries are hidden here, counting the folder named old.
const partly_hidden: List<Str> = [
  "system/data/old/seed.db",
  "system/tmp/left\nover",
  "data/receipts.db",
  "scratch/session/template",
]

test "the report has each need, the failing routes and what's hidden" with scenarios {
  with_files(partly_hidden, () => {
    stdout = """
      ok    survive /data/receipts.db -> /data/receipts.db (persistent)
      FAIL  erase /data/scan
            at every start: what's written is kept, and has to be erased
              ends at /data/scan (persistent)
      FAIL  survive /tmp/session/log
            at the first start: what's written vanishes at restart
              ends at /tmp/session/log (scratch)
            after a restart: this folder isn't there
              ends at /tmp/session (scratch)

      Hidden beneath /data:
        system/data/old/
        system/data/old/seed.db

      Hidden beneath /tmp:
        system/tmp/left\\x0aover

      3 needs, 2 failed, 3 hidden entries

      """
    expect run_survey("survive /data/receipts.db\nerase /data/scan\nsurvive /tmp/session/log")
      == CommandResult { exit_code: 1, stdout }
  })
}

test "a route from inside a folder says where it starts" with scenarios {
  with_files(partly_hidden, () => {
    result = run_survey("survive /data/", "--persistent system / --scratch scratch /data/old")
    expect result.exit_code == 1
      and result.stdout.contains("at every start, through /data/old: what's written vanishes")
  })
}

test "one need that fails is enough, wherever it is in the file" with scenarios {
  with_files(partly_hidden, () => {
    var lines = List.filled(3, "erase /tmp/scan")
    lines[each(0..3)] = "erase /data/scan"
    result = run_survey(lines.join("\n"))
    expect result.exit_code == 1
      and result.stdout.ends_with("3 needs, 1 failed, 3 hidden entries\n")
  })
}

test "hidden files don't fail the survey" with scenarios {
  with_files(partly_hidden, () => {
    result = run_survey("erase /tmp/scan")
    expect result.exit_code == 0 and result.stdout.ends_with("1 need, 0 failed, 3 hidden entries\n")
  })
}
