// Runs the real main on a simulated machine, for the tests in surveys/, which has a file for each
// subject.
import server/scenarios { CommandResult, run_command, write_file }

// Runs a scene on a machine that has an empty file at each of these paths.
pub fn with_files(paths: [Str], scene: fn()) {
  files: List<(Str, [u8])> = paths.map(path => (path, "".bytes))
  scenarios.run(main, autostart: false, files: files, scene)
}

// Stages a small kiosk for `tmp_areas` or `run_areas`, with any `more` files that a test needs.
pub fn with_kiosk(more: [Str] = [], scene: fn()) {
  paths: List<Str> = [
    "system/data/.keep",
    "system/run/.keep",
    "system/tmp/.keep",
    "data/spool/old.log",
    "run/lock/old.pid",
    "scratch/welcome.txt",
  ]

  with_files(paths + more, scene)
}

pub const tmp_areas = "--system system / --persistent data /data --scratch scratch /tmp"
pub const run_areas = "--system system / --persistent data /data --scratch run /run"

pub fn run_survey(needs: Str, arguments: Str = tmp_areas) -> CommandResult {
  write_file("needs", needs)
  run_command("{arguments} needs")
}

pub fn run_startup(steps: Str, needs: Str) -> CommandResult {
  write_file("steps", steps)
  run_survey(needs, "{run_areas} --startup steps")
}

// What a report lists as hidden in the small kiosk, when its scratch space is at this point.
pub fn hidden_keeps(scratch_point: Str) -> Text {
  """
    Hidden beneath /data:
      system/data/.keep

    Hidden beneath {scratch_point}:
      system{scratch_point}/.keep
    """
}

pub fn refusal(message: Str) -> CommandResult {
  CommandResult { exit_code: 2, stderr: "kiosk-survey: {message}\n" }
}

pub fn failed_start(report: Str) -> CommandResult {
  stdout = "{report}\n\nThe kiosk can't start as planned, so no needs were checked.\n"
  CommandResult { exit_code: 1, stdout }
}
