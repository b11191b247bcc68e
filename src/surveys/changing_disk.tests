// A staged folder that's renamed or removed during a survey never gives a report of half the files.
import file_details
import io
import sim
import system
import server/scenarios { CommandResult, main_host, run_command, write_file }
import ../main { refusal, tmp_areas, with_files, with_kiosk }

fn make_link(at: Path, target: Path) {
  main_host().edit_disk(disk => {
    with Fs, Disk, FileInfo, FileControl = edit disk {
      file_details.make_symlink(target, at) catch e { panic("{e}") }
    }
  })
}

// Renames at once, as `io.rename` can't while it holds the simulated disk.
fn rename(from: Str, to: Str) {
  main_host().edit_disk(disk => {
    with Fs, Disk, FileInfo, FileControl = edit disk {
      {
        here = io.Folder.open_to_edit(".")
        here.with_parent(from, (source, name) => here.with_parent(to, (target, new_name) => {
          expect FileControl.rename_new_in(source.handle, name, target.handle, new_name) is :done
        }))
      } catch e {
        panic("{e}")
      }
    }
  })
}

fn remove_tree(folder: Str) {
  main_host().edit_disk(disk => {
    disk.files.retain((path, _) => not path.starts_with("{folder}/"))
    disk.folders.retain((path, _) => path != folder)
  })
}

// Surveys the file of needs once for each of the survey's file operations, with `change` made just
// before that operation and undone afterward.
fn surveys_during(change: fn(), undo: fn()) -> List<CommandResult> {
  var results = List<CommandResult>()
  loop {
    (result, changed) = sim.pause_at_file_operation(
      results.size + 1,
      1m,
      () => run_command("{tmp_areas} needs"),
      _ => change(),
    )
    if changed is none { return results }

    results.push(result)
    undo()
  }
}

// Each survey has to stop and name the folder, or else be that of the files before or after the
// change.
fn expect_change_is_noticed(folder: Str, change: fn(), undo: fn()) {
  before = run_command("{tmp_areas} needs")
  change()
  after = run_command("{tmp_areas} needs")
  undo()
  expect before != after

  for result in surveys_during(change, undo) {
    if result.exit_code == 2 {
      expect result.stdout == "" and result.stderr.starts_with("kiosk-survey: \"{folder}")
    } else {
      expect result == before or result == after
    }
  }
}

// The folder has a link to persistent storage, so no survey of `erase /tmp/` should pass.
fn with_leak(folder: Str, scene: fn()) {
  paths = [
    "system/data/.keep",
    "system/tmp/.keep",
    "data/.keep",
    "scratch/a/.keep",
    "{folder}/.keep",
  ]
  with_files(paths, () => {
    make_link(system.any_path("{folder}/leak"), "/data")
    write_file("needs", "erase /tmp/")
    scene()
  })
}

test "a folder that's renamed during a survey stops it, and never lets it pass" with scenarios {
  with_leak("scratch/z", () => {
    results =
      surveys_during(() => rename("scratch/z", "scratch/b"), () => rename("scratch/b", "scratch/z"))
    expect results.count(result => result.exit_code == 0) == 0
    expect results.has(refusal(`"scratch/z": no such file or folder`))
  })
}

test "a folder at any level may be renamed at any time, with anything left in its place"
    with scenarios {
  with_leak("scratch/p/q/r", () => {
    write_file("file", "")
    make_link("link", "/tmp")
    folder = each("scratch/p", "scratch/p/q", "scratch/p/q/r")
    renamed = "{folder.cut_last('/').0}/{each("b", "z")}"
    stand_in: Str? = each(none, "file", "link")
    expect_change_is_noticed(
      folder,
      () => {
        rename(folder, renamed)
        if stand_in is some(name) { rename(name, folder) }
      },
      () => {
        if stand_in is some(name) { rename(folder, name) }
        rename(renamed, folder)
      },
    )
  })
}

// A walk can't keep every level open, so it may have to find a folder again on its way back up.
test "a folder may be renamed while one that's far below it is being read" with scenarios {
  set_time_limit(120s)
  above = "scratch{"/p".repeat(each(1, 20))}"
  (folder, renamed) = ("{above}/q", "{above}/b")
  with_leak("{folder}/z", () => {
    write_file("{folder}{"/{"d".repeat(40)}".repeat(70)}/.keep", "")
    expect_change_is_noticed(folder, () => rename(folder, renamed), () => rename(renamed, folder))
  })
}

// Linux lists a folder as empty if it's removed once it's open.
test "a folder may be removed at any time" with scenarios {
  with_kiosk(["system/data/old/seed.db"], () => {
    write_file("needs", "read /data/")
    expect_change_is_noticed(
      "system/data/old",
      () => remove_tree("system/data/old"),
      () => write_file("system/data/old/seed.db", ""),
    )
  })
}
