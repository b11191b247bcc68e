import ./assembly
import ./needs { Kind }
import ./routes
import ./samples { area, sample }
import ./startup
import ./steps

test "a loop of links is shown once" {
  kiosk = sample(system: ["a -> data/b"], data: ["b -> /a"])
  expect of_route(kiosk, :first, routes.follow(kiosk, :first, "/a"))
      .lines()
      .map(line => line.trim())
    == ["link /a (system) -> data/b", "link /data/b (persistent) -> /a", "ends at /a (system)"]
}

fn lines_for(kiosk: Kiosk, need: Need) -> List<Text> {
  of_need(kiosk, need, verdicts.check(kiosk, need)).lines().map(line => Text(line.trim()))
}

test "each fault is named, with the start at which it happens" {
  kiosk = sample(data: ["folder/", "pipe|"], scratch: ["seed", "scan -> /data/scan"])
  (line, explanation) = each(
    ("read /tmp/seed", "after a restart: there's nothing to read"),
    ("erase /tmp/scan", "at the first start: what's written is kept, and has to be erased"),
    ("write /log", "at every start: the write fails, because the area is read-only"),
    (
      "write /log/ mkdir",
      "at every start: this folder can't be made, because the area is read-only",
    ),
    (
      "write /data/folder",
      "at every start: this is a folder, not a file (a path for a folder ends in /)",
    ),
    (
      "write /data/pipe",
      "at every start: this is a device, a pipe or a socket, so a write could go anywhere",
    ),
  )

  expect lines_for(kiosk, needs.parse(line)[0])[1] == explanation
}

test "a failing route shows its links in order, the folders that it makes and its end" {
  kiosk = sample(system: ["scans -> var/scans", "var/scans -> /data"])
  expect lines_for(kiosk, Need { kind: :erase, path: "/scans/a/b/x", makes_folders: true }) == [
    "FAIL  erase /scans/a/b/x",
    "at every start: what's written is kept, and has to be erased",
    "link /scans (system) -> var/scans",
    "link /var/scans (system) -> /data",
    "makes /data/a (persistent)",
    "makes /data/a/b (persistent)",
    "ends at /data/a/b/x (persistent)",
  ]
}

test "a path that moves shows both of its places" {
  kiosk = sample(data: ["a/b/c/"], scratch: ["link -> /data/a/b/c"])
  need = Need { kind: :survive, path: "/tmp/link/../../data/x", makes_folders: true }
  expect lines_for(kiosk, need)[1..] == [
    "after a restart: the path no longer leads to what was written at /data/a/data/x",
    "makes /tmp/link (scratch)",
    "ends at /data/x (persistent)",
  ]
}

// Returns the lines that say when the need on this line fails, and why.
fn reasons_for(kiosk: Kiosk, line: Str) -> List<Text> {
  lines_for(kiosk, needs.parse(line)[0]).filter(it => it.contains("start"))
}

test "a folder that's left in persistent storage fails just the starts that make it" {
  kiosk = sample(scratch: ["keep -> /data", "deep -> /tmp/a/b", "a/b/", "a/data/"])
  why = "a folder that's made on the way is kept, and has to be erased"
  expect reasons_for(kiosk, "erase /tmp/keep/new/../../tmp/x mkdir")
    == ["at the first start: {why}"]
  expect reasons_for(kiosk, "erase /tmp/deep/../../data/new/../../tmp/x mkdir")
    == ["after a restart: {why}"]
  expect reasons_for(sample(), "erase /tmp/a/../../data/new/../../tmp/b/ mkdir")
    == ["at every start: {why}"]
  expect reasons_for(kiosk, "survive /data/new/../../tmp/new/../../data/x mkdir") == []
}

test "a folder that's left behind isn't reported if the need fails in another way at any start" {
  kiosk = sample(scratch: ["scan -> /data/scan"])
  expect reasons_for(kiosk, "erase /data/new/../../tmp/scan mkdir")
    == ["at the first start: what's written is kept, and has to be erased"]
  expect reasons_for(kiosk, "erase /data/new/../../tmp/ mkdir")
    == ["at the first start, through /tmp/scan: what's written is kept, and has to be erased"]
}

fn refusal_for(take kiosk: Kiosk, point: Str) -> Text {
  assembly.attach(edit kiosk, point, area(:scratch, [])) catch failure {
    return of_unattached(kiosk, failure)
  }

  panic("the area was attached")
}

test "an area that can't be attached says why" {
  expect refusal_for(sample(), "/").lines()[1].trim()
    == "it would cover the area that's already at /"
  expect refusal_for(sample(), "/data").lines()[1].trim()
    == "it would cover the area that's already at /data"
  expect refusal_for(sample(), "/a/b").lines()[1].trim()
    == "after a restart: this folder isn't there"
}

test "a hidden entry is named by the area that it's staged in, under the point that covers it" {
  var kiosk = sample(system: ["tmp/pipe|", "tmp/link -> ../a"], data: ["cache/old/"])
  assembly.attach(edit kiosk, "/data/cache", area(:scratch, []))
  expect of_hidden(kiosk, assembly.hidden_entries(kiosk)).lines() == [
    "",
    "Hidden beneath /tmp:",
    "  system/tmp/link -> ../a",
    "  system/tmp/pipe",
    "",
    "Hidden beneath /data/cache:",
    "  persistent/cache/old/",
  ]
}

test "no staged name or path can forge a line of the report" {
  name = "a\nok"
  var kiosk = sample(system: ["{name}/{name} -> {name}"], scratch: ["{name} -> /data/{name}"])

  assembly.attach(edit kiosk, "/{name}", area(:scratch, ["{name}/"]))
  var text = of_hidden(kiosk, assembly.hidden_entries(kiosk)) + refusal_for(kiosk, "/{name}")
  for path in ["/tmp/", "/tmp/{name}", "/{name}/{name}/x"] {
    for kind in Kind.all {
      need = Need { kind, path, makes_folders: kind != :read }
      text.add(of_need(kiosk, need, verdicts.check(kiosk, need)))
    }
  }

  expect text.contains(`a\x0aok`) and not text.contains(name)
}

test "a link is marked with the first step that made it, at the starts that lacked it" {
  var kiosk = sample(data: ["b -> c"], scratch: ["a -> /data/b"])
  contents = "link /tmp/a /data/b\nlink /data/b c\n" + "link /data/c d\n".repeat(2)
  startup.run(edit kiosk, steps.parse("etc/boot", contents))
  expect lines_for(kiosk, Need { kind: :erase, path: "/tmp/a" })
      .filter(it => it.starts_with("link"))
    == [
      "link /tmp/a (scratch) -> /data/b",
      "link /data/b (persistent) -> c",
      "link /data/c (persistent, made by etc/boot:3) -> d",
      "link /tmp/a (scratch, made by etc/boot:1) -> /data/b",
      "link /data/b (persistent) -> c",
      "link /data/c (persistent, made by etc/boot:3) -> d",
    ]
}

fn failure_of(take kiosk: Kiosk, file_name: Str, contents: Str) -> Text {
  stated = steps.parse(file_name, contents)
  startup.run(edit kiosk, stated) catch failure { return of_failed_step(kiosk, failure) }

  panic("the steps succeeded")
}

test "a step that would follow a wiped link ends at that link" {
  expect failure_of(sample(scratch: ["a -> /data"]), "steps", "file /tmp/a/b").lines()[..3] == [
    "FAIL  steps:1: file /tmp/a/b",
    "      at the first start: this link isn't there after a restart",
    "        ends at /tmp/a (scratch)",
  ]
}

test "no step, nor its file's name, can forge a line of the report" {
  text = failure_of(sample(), "a\nok", `link /tmp/a /` + "\n" + `link $'/tmp/a/a\nok' $'a\nok'`)
  expect text.count(`a\x0aok`) == 5 and not text.contains("\nok")
}

test "a copied link that takes passenger data to persistent storage is shown with the copy's line" {
  var kiosk = sample(system: ["seed/app/scans -> ../../data"])
  startup.run(edit kiosk, steps.parse("steps", "\ncopy /tmp /seed"))
  expect lines_for(kiosk, Need { kind: :erase, path: "/tmp/" })[1..] == [
    "at every start, through /tmp/app/scans: what's written is kept, and has to be erased",
    "link /tmp/app/scans (scratch, made by steps:2) -> ../../data",
    "ends at /data (persistent)",
  ]
}
