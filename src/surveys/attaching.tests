// Where an area can be attached.
import server/scenarios { CommandResult, write_file }
import ../main { run_areas, run_survey, tmp_areas, with_kiosk }

test "an area that can't be attached fails the survey" with scenarios {
  with_kiosk(["scratch/session/template"], () => {
    stdout = """
      FAIL  attach data at /tmp/session
            after a restart: there's no folder to attach it to
              ends at /tmp/session (scratch)

      The kiosk can't be assembled, so no needs were checked.

      """
    expect run_survey("read /", "{tmp_areas} --persistent data /tmp/session")
      == CommandResult { exit_code: 1, stdout }
  })
}

test "a step can't make an attachment point" with scenarios {
  with_kiosk(() => {
    write_file("steps", "folder /data/cache")
    result = run_survey("read /", "--startup steps {run_areas} --scratch run /data/cache")
    expect result.exit_code == 1 and result.stdout.starts_with("FAIL  attach run at /data/cache\n")
  })
}
