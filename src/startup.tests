import ./samples { area, place, sample, with_dev, with_null_device }
import ./tree { path_of }

fn started(take kiosk: Kiosk, contents: Str) -> Kiosk {
  run(edit kiosk, steps.parse("steps", contents))
  kiosk
}

// Returns each start at which the last of these steps fails, with why and where.
fn failures(take kiosk: Kiosk, contents: Str) -> List<(Start, Fault, Text)> {
  stated = steps.parse("steps", contents)
  run(edit kiosk, stated) catch failure {
    expect failure.step == stated.last()
    return failure.findings.map(it => (it.start, it.fault, path_of(it.route.place)))
  }

  []
}

fn at_every_start(fault: Fault, path: Str) -> List<(Start, Fault, Text)> {
  [(:first, fault, path), (:restart, fault, path)]
}

test "each step makes its missing folders, and sees what the earlier ones made" {
  contents = "folder /tmp/a/b\nlink /data/c/d ../../tmp/a/new\nfile /data/c/d\nlink /tmp/e /data\n"
  kiosk = started(sample(), contents + "file /tmp/e/f/g")
  start = each(Start.all)
  expect kiosk.entry_at(place("/tmp/a/b"), start) == :folder
  expect kiosk.entry_at(place("/data/c/d"), start) == :link("../../tmp/a/new")
  expect kiosk.entry_at(place("/tmp/a/new"), start) == :file
  expect kiosk.entry_at(place("/data/f/g"), start) == :file
}

test "a step leaves alone what it would make, in any area" {
  items = ["folder/inside", "file", "link -> gone"]
  kiosk = sample(system: items, data: items, scratch: items)
  top = each("", "/data", "/tmp")
  contents = "folder {top}/folder\nfile {top}/file\nlink {top}/link gone\n"
  expect failures(kiosk, contents.repeat(2)) == []
}

test "a file or a link fails if anything else is in its place" {
  kiosk = sample(system: ["folder/"], data: ["file", "link -> a", "pipe|"], scratch: ["seed"])
  (line, path) = each(
    ("file /folder", "/folder"),
    ("file /data/pipe", "/data/pipe"),
    ("link /data/file a", "/data/file"),
    ("link /data/link ./a", "/data/link"),
    ("link /tmp a", "/tmp"),
    ("link /tmp/new/. a", "/tmp/new"),
    ("file /tmp/new/../new", "/tmp/new"),
    ("link /tmp/new a\nlink /tmp/new b", "/tmp/new"),
  )

  expect failures(kiosk, line) == at_every_start(:occupied, path)
  expect failures(kiosk, "link /tmp/seed a") == [(:first, :occupied, "/tmp/seed")]
}

test "a step that's blocked or read-only fails as a write with mkdir does" {
  kiosk = sample(system: ["lock -> /tmp/lock"], data: ["file", "loop -> loop"])
  expect failures(kiosk, "folder /new") == at_every_start(:blocked(:read_only), "/new")
  expect failures(kiosk, each("file /new", "link /new a")) == at_every_start(:read_only, "/new")
  expect failures(kiosk, "folder /data/file") == at_every_start(:blocked(:not_folder), "/data/file")
  expect failures(kiosk, "folder /lock") == at_every_start(:blocked(:missing_target), "/tmp/lock")
  expect failures(kiosk, "file /data/loop")
    == at_every_start(:blocked(:too_many_links), "/data/loop")
}

test "a step follows a link that's staged in scratch space only once it's made again" {
  kiosk = sample(scratch: ["keep -> /data"])
  line = each("folder /tmp/keep", "file /tmp/keep/a", "link /tmp/keep/a b")
  expect failures(kiosk, line) == [(:first, :blocked(:wiped_link), "/tmp/keep")]
  expect failures(kiosk, "link /tmp/keep /data\n{line}") == []
}

test "a step can fail for a different reason at each start" {
  kiosk = sample(system: ["lock -> /tmp/lock"], scratch: ["lock/a/"])
  expect failures(kiosk, "file /lock/a")
    == [(:first, :occupied, "/tmp/lock/a"), (:restart, :blocked(:missing_target), "/tmp/lock")]
}

test "a folder's path has Linux's limit, with or without a final slash" {
  name = each("tmp/a", "tmp/a/")
  longest = "/".repeat(4095 - name.size) + name
  expect failures(sample(), "folder {longest}") == []
  expect failures(sample(), "folder /{longest}") == at_every_start(:blocked(:path_too_long), "/")
}

test "copy makes each entry at any depth, with links as they're written" {
  staged = sample(system: ["seed -> usr", "usr/a/b/c", "usr/empty/", "usr/pipe|", "usr/up -> .."])
  kiosk = started(staged, "copy /tmp/new/copy /seed\n".repeat(2))
  start = each(Start.all)
  expect kiosk.names_in(place("/tmp/new/copy"), start) == ["a", "empty", "pipe", "up"]
  expect kiosk.entry_at(place("/tmp/new/copy/a/b/c"), start) == :file
  expect kiosk.entry_at(place("/tmp/new/copy/pipe"), start) == :special
  expect kiosk.entry_at(place("/tmp/new/copy/up"), start) == :link("..")
  expect kiosk.names_in(place("/tmp/new/copy/up"), start) == []
}

test "copy fails at the first entry that has something else in its place, and follows no link" {
  system = ["usr/a/z", "usr/a.b", "usr/b/c"]
  expect failures(sample(system, data: ["a/z/", "a.b/"]), "copy /data /usr")
    == at_every_start(:occupied, "/data/a/z")
  expect failures(sample(system, data: ["b -> a"]), "copy /data /usr")
    == at_every_start(:occupied, "/data/b")
  expect failures(sample(system), "copy /tmp/a.b/.. /usr") == at_every_start(:occupied, "/tmp/a.b")
  expect failures(sample(system), "copy /tmp/a/.. /usr") == []
}

test "copy makes nothing in a read-only area, even one that's attached inside its path" {
  var kiosk = sample(system: ["usr/a/b", "opt/a/c/"], data: ["a/"])
  kiosk.attach(place("/data/a"), area(:system, []))
  expect failures(kiosk, "copy /data /usr") == at_every_start(:read_only, "/data/a/b")
  expect failures(kiosk, "copy /data /opt") == at_every_start(:blocked(:read_only), "/data/a/c")
  expect failures(kiosk, "copy /usr /usr\ncopy /tmp /data/a") == []
}

test "only a folder that's wholly in one read-only area is copied, and that's checked first" {
  var kiosk = sample(system: ["file", "usr/lib/"])
  kiosk.attach(place("/usr/lib"), area(:system, []))
  source = each("/", "/usr", "/data", "/tmp", "/file", "/gone")
  expect failures(kiosk, "copy /new {source}") == at_every_start(:uncopyable, source)
}

test "a source isn't reached through what's only staged in scratch space" {
  kiosk = sample(system: ["usr/link -> /usr"], scratch: ["a/", "link -> /usr"])
  expect failures(kiosk, "copy /data /tmp/a/../../usr") == [(:restart, :uncopyable, "/tmp/a")]
  expect failures(kiosk, "copy /data /tmp/link")
    == [(:first, :blocked(:wiped_link), "/tmp/link"), (:restart, :uncopyable, "/tmp/link")]
  expect failures(kiosk, "copy /tmp /usr\ncopy /data /tmp/link") == []
}

test "to a step, the null device is a device like any other" {
  kiosk = with_dev(each(:system, :persistent, :scratch))
  expect failures(kiosk, each("file /dev/null", "link /dev/null a"))
    == at_every_start(:occupied, "/dev/null")
  expect failures(kiosk, each("folder /dev/null", "file /dev/null/a"))
    == at_every_start(:blocked(:not_folder), "/dev/null")
}

test "copy copies the null device as a device, and leaves it alone in the place of another" {
  kiosk = with_null_device(system: ["usr/null|", "opt/null"])
  copied = started(kiosk, "copy /tmp/dev /dev\ncopy /dev /usr")
  expect copied.entry_at(place("/tmp/dev/null"), each(Start.all)) == :special
  expect copied.is_null_device(place("/dev/null"))
    and not copied.is_null_device(place("/tmp/dev/null"))
  expect failures(kiosk, "copy /dev /opt") == at_every_start(:occupied, "/dev/null")
}
