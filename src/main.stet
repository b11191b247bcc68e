// kiosk-survey --system FOLDER / --persistent FOLDER POINT --scratch FOLDER POINT
//   [--startup FILE] NEEDS
//
// Reads the staged folders, the startup steps and the needs, and prints the survey.
import cli
import io
import system
import ./assembly
import ./kiosk { Area, Kiosk, Storage }
import ./lines
import ./meaning
import ./needs { Need }
import ./report
import ./staging
import ./startup
import ./steps { Step }
import ./verdicts

// The survey changes nothing on the build computer.
claim never uses files except [files.read]

// Predicts which of a kiosk's writes fail or vanish at restart. Areas are attached in the order
// given, starting with the one at /. Each line of NEEDS is survive, erase, write or read, then a
// path (ending in / for a folder), and then mkdir if the application makes the path's folders.
// Each line of the startup file is folder PATH, file PATH, link PATH TARGET or copy PATH SOURCE.
data Options {
  areas: List<AreaOption>,
  startup: cli.File?,  // make what this file's steps say at each start
  needs: cli.File,
} where areas.first()?.point() == "/", "the first area has to be attached at /"

type AreaOption =
  | system(cli.File, Point)      // attach a read-only area
  | persistent(cli.File, Point)  // attach an area that survives a restart
  | scratch(cli.File, Point)     // attach an area that's wiped at restart

type Point = Text where it.starts_with("/"), "needs an attachment point that starts with /"

Options is cli.Cli { startup as "--startup FILE", needs as "NEEDS" }

AreaOption is cli.Cli {
  system as "--system FOLDER POINT"
  persistent as "--persistent FOLDER POINT"
  scratch as "--scratch FOLDER POINT"
}

fn AreaOption.point(self) -> Str {
  match self {
    :system(_, point) | :persistent(_, point) | :scratch(_, point) => point
  }
}

fn AreaOption.read_area(self) -> Area {
  match self {
    :system(folder, _) => read_area(:system, folder)
    :persistent(folder, _) => read_area(:persistent, folder)
    :scratch(folder, _) => read_area(:scratch, folder)
  }
}

fn read_area(storage: Storage, folder: cli.File) -> Area {
  Area { storage, staged_at: folder.text(), tree: staging.read_tree(folder.path()) }
}

data Survey { text: Text, has_passed: Bool }

fn survey(options: [AreaOption], planned: [Step], stated: [Need]) -> Survey {
  // No need is checked until all the steps have succeeded.
  claim before check_needs(_, _) { startup.run(_, planned) returned _ }

  // Every folder is read first, so that one that can't be read always stops the survey.
  var areas = options.map(option => option.read_area())
  var kiosk = Kiosk(areas.remove(0))
  for at, area in take areas {
    assembly.attach(edit kiosk, options[at + 1].point(), area) catch failure {
      return Survey { text: report.of_unattached(kiosk, failure), has_passed: false }
    }
  }

  kiosk.provide_null_device()
  startup.run(edit kiosk, planned) catch failure {
    return Survey { text: report.of_failed_step(kiosk, failure), has_passed: false }
  }

  check_needs(kiosk, stated)
}

fn check_needs(kiosk: Kiosk, stated: [Need]) -> Survey {
  claim result.has_passed == every need in stated { meaning.is_met(kiosk, need) }

  var text = "", failed_count = 0
  for at, need in stated {
    // One need that isn't met fails the survey, whatever comes after it.
    invariant (failed_count == 0)
      == every earlier in stated[..at] { meaning.is_met(kiosk, earlier) }

    findings = verdicts.check(kiosk, need)
    if not findings.is_empty() { failed_count += 1 }
    text.add(report.of_need(kiosk, need, findings))
  }

  hidden = assembly.hidden_entries(kiosk)
  text.add(report.of_hidden(kiosk, hidden))
  text.add(report.summary(stated.size, failed_count, hidden.size))
  Survey { text, has_passed: failed_count == 0 }
}

fn main() -> u8 {
  // Unless it only printed its help, it exits with 0 only if it read at least one need, and every
  // need that it read is met.
  claim if result == 0 {
    cli.report called or any needs.parse(_) returned stated {
      any check_needs(_, checked) returned surveyed {
        checked == stated and checked.size > 0 and surveyed.has_passed
      }
    }
  }

  // A file of steps that's been read never gives a survey with none.
  claim before survey(_, planned, _) { planned.size > 0 or steps.parse never called }

  options = cli.read<Options>("kiosk-survey", reject_repeats: true) catch e { return cli.report(e) }
  stated = read_lines(options.needs, "needs", contents => needs.parse(contents)) catch e {
    return complain(e.message)
  }

  var planned = List<Step>()
  if options.startup is some(file) {
    planned = read_lines(file, "steps", contents => steps.parse(file.text(), contents)) catch e {
      return complain(e.message)
    }
  }

  outcome = survey(options.areas, planned, stated) catch e { return complain("{e}") }
  io.write_stdout(outcome.text) catch e { return complain("the report is incomplete: {e}") }
  if outcome.has_passed { 0 } else { 1 }
}

data Unusable { message: Text }

// Reads the file of needs or of steps, as `noun` says, and words whatever is wrong with it.
fn read_lines<T: Owned>(
  file: cli.File,
  noun: Str,
  parse: fn([u8]) -> List<T> fails lines.BadLine | lines.Empty,
) -> List<T> {
  parse(io.read(file.path())) catch e {
    message = match e {
      lines.BadLine(bad) => "{file.text()}:{bad.number}: {bad.mistake.description}"
      lines.Empty(_) => "{file.text()}: the file has no {noun}"
      io.Error(cause) => "{cause}"
    }

    fail Unusable { message }
  }
}

fn complain(message: Str) -> u8 {
  io.report(2, "kiosk-survey: {system.unquoted_line(message)}")
}
