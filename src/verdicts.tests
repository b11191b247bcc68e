import ./samples { area, place, sample, with_dev, with_null_device }
import ./tree

// Returns the faults of the need on this line, at the first start and after a restart.
fn faults(kiosk: Kiosk, line: Str) -> (List<Fault>, List<Fault>) {
  findings = check(kiosk, needs.parse(line)[0])
  (
    findings.filter(it => it.start == :first).map(it => it.fault),
    findings.filter(it => it.start == :restart).map(it => it.fault),
  )
}

const in_dev: (List<Fault>, List<Fault>) = ([:among_devices], [:among_devices])

test "each need against each kind of storage" {
  kiosk = sample(system: ["a"], data: ["a"], scratch: ["a"])
  expect faults(kiosk, "survive /a") == ([:read_only], [:read_only])
  expect faults(kiosk, "survive /data/a") == ([], [])
  expect faults(kiosk, "survive /tmp/a") == ([:wiped], [:wiped])
  expect faults(kiosk, "erase /a") == ([:read_only], [:read_only])
  expect faults(kiosk, "erase /data/a") == ([:kept], [:kept])
  expect faults(kiosk, "erase /tmp/a") == ([], [])
  expect faults(kiosk, "write /a") == ([:read_only], [:read_only])
  expect faults(kiosk, "write /data/a") == ([], [])
  expect faults(kiosk, "write /tmp/a") == ([], [])
  expect faults(kiosk, "read /a") == ([], [])
  expect faults(kiosk, "read /data/a") == ([], [])
  expect faults(kiosk, "read /tmp/a") == ([], [:missing])
}

test "a write through a dangling link lands at its target" {
  kiosk = sample(system: ["log -> data/log"], scratch: ["scan -> /data/scan"])
  expect faults(kiosk, "survive /log") == ([], [])
  expect faults(kiosk, "erase /tmp/scan") == ([:kept], [])
  expect faults(kiosk, "survive /tmp/scan") == ([], [:wiped])
}

test "a folder that's staged in scratch space only works until the restart" {
  kiosk = sample(scratch: ["session/"])
  expect faults(kiosk, "erase /tmp/session/a") == ([], [:blocked(:missing_folder)])
  expect faults(kiosk, "erase /tmp/session/") == ([], [:blocked(:missing_folder)])
}

test "a path has to lead to the kind of thing that it names" {
  kiosk = sample(data: ["file", "folder/", "pipe|"])
  expect faults(kiosk, "survive /data/folder/") == ([], [])
  expect faults(kiosk, "survive /data/folder") == ([:is_folder], [:is_folder])
  expect faults(kiosk, "survive /data/file/") == ([:blocked(:not_folder)], [:blocked(:not_folder)])
  expect faults(kiosk, "survive /data/pipe") == ([:special], [:special])
  expect faults(kiosk, "read /data/pipe") == ([], [])
}

test "mkdir brings back a folder in scratch space, but not a link" {
  kiosk = sample(scratch: ["session/", "keep -> /data"])
  expect faults(kiosk, "erase /tmp/session/a mkdir") == ([], [])
  expect faults(kiosk, "survive /tmp/keep/a mkdir") == ([], [:wiped])
}

test "what survives has to be found by the same path after a restart" {
  kiosk = sample(data: ["a/b/c/"], scratch: ["link -> /data/a/b/c"])
  expect faults(kiosk, "survive /tmp/link/../../data/x mkdir")
    == ([], [:moved(place("/data/a/data/x"))])
}

test "a folder fails if a link inside it leads to the wrong storage" {
  kiosk = sample(data: ["app/next -> ../other", "other/cache -> /tmp"], scratch: [
    "a/b/scans -> /data/scans",
  ])

  expect faults(kiosk, "erase /tmp/") == ([:kept], [])
  expect faults(kiosk, "survive /data/app/") == ([:wiped], [:wiped])
  expect faults(kiosk, "write /data/app/") == ([], [])
  expect check(kiosk, Need { kind: :erase, path: "/tmp/" })[0].via == place("/tmp/a/b/scans")
}

test "a folder fails if another kind of area is attached inside it" {
  var kiosk = sample(data: ["app/cache/"])
  kiosk.attach(place("/data/app/cache"), area(:scratch, []))
  expect faults(kiosk, "survive /data/app/") == ([:wiped], [:wiped])
}

test "links that go round in a folder are each checked once" {
  kiosk = sample(data: ["a/up -> ..", "a/self -> .", "b -> a", "loop -> loop"])
  expect faults(kiosk, "survive /data/a/")
    == ([:blocked(:too_many_links)], [:blocked(:too_many_links)])
}

test "a folder that's read has to keep all that it has at the first start" {
  kiosk = sample(system: ["etc/seed -> /tmp/seed"], scratch: ["seed"])
  expect faults(kiosk, "read /tmp/") == ([], [:missing])
  expect faults(kiosk, "read /etc/") == ([], [:missing])
  expect faults(sample(), "read /tmp/") == ([], [])
}

// Returns the entries that a need's findings name after a restart.
fn lost(kiosk: Kiosk, line: Str) -> List<Text> {
  findings = check(kiosk, needs.parse(line)[0]).filter(it => it.start == :restart)
  findings.filter_map(it => it.via).map(via => tree.path_of(via))
}

test "each lost entry is named once, without its contents, however many links lead to it" {
  kiosk = sample(
    system: ["app/a -> /tmp", "app/b/c -> ../../tmp", "etc/fonts -> /tmp/fonts"],
    data: ["kept"],
    scratch: ["empty/", "fonts/bold.ttf", "link -> /data", "pipe|"],
  )

  expect lost(kiosk, each("read /tmp/", "read /app/"))
    == ["/tmp/empty", "/tmp/fonts", "/tmp/link", "/tmp/pipe"]
  expect lost(kiosk, "read /etc/") == ["/etc/fonts"]
  expect faults(kiosk, "read /tmp/fonts/") == ([], [:blocked(:missing_folder)])
}

test "a lost entry is named even if the need fails in another way" {
  kiosk = sample(system: ["broken -> /gone"], scratch: ["a", "loop -> loop"])
  expect faults(kiosk, "read /tmp/") == ([:blocked(:too_many_links)], [:missing, :missing])
  expect lost(kiosk, "read /") == ["/broken", "/tmp/a", "/tmp/loop"]
}

test "a folder, a link or a device that's made again isn't lost, but every staged file is" {
  var kiosk = sample(scratch: ["gone", "link -> /data", "lock/old.pid", "lock/ready", "pipe|"])
  kiosk.make(place("/tmp/link"), :link("/data"), "steps:1")
  kiosk.make(place("/tmp/lock"), :folder, "steps:1")
  kiosk.make(place("/tmp/lock/new"), :file, "steps:1")
  kiosk.make(place("/tmp/lock/ready"), :file, "steps:1")
  kiosk.make(place("/tmp/pipe"), :special, "steps:1")
  expect lost(kiosk, "read /tmp/") == ["/tmp/gone", "/tmp/lock/old.pid", "/tmp/lock/ready"]
}

test "a new file with a staged one's name fails only read, and is named once" {
  var kiosk = Kiosk(area(:scratch, ["fares.db"]))
  kiosk.make(place("/fares.db"), :file, "steps:1")
  path = each("/fares.db", "/")
  expect faults(kiosk, "read {path}") == ([], [:new_file])
  expect faults(kiosk, "{each("erase", "write")} {path}") == ([], [])
}

test "a link that's made can take passenger data to persistent storage" {
  var kiosk = sample()
  kiosk.make(place("/tmp/app"), :folder, "steps:1")
  kiosk.make(place("/tmp/app/scans"), :link("/data"), "steps:1")
  expect faults(kiosk, each("erase /tmp/app/scans/a", "erase /tmp/")) == ([:kept], [:kept])
}

test "a path that ends at the null device meets every need but survive, whatever area /dev is in" {
  kiosk = with_dev(each(Storage.all))
  for kind in ["erase", "write", "read"] { expect faults(kiosk, "{kind} /dev/null") == ([], []) }
  expect faults(kiosk, "survive /dev/null") == ([:discarded], [:discarded])
}

test "the null device meets a need only at a start at which the path ends there" {
  kiosk = with_null_device(system: ["log -> tmp/log"], scratch: ["log -> ../dev/null"])
  expect faults(kiosk, each("erase /log", "write /log")) == ([], [])
  expect faults(kiosk, "read /log") == ([], [:missing])
  expect faults(kiosk, "survive /log") == ([:discarded], [:wiped])
}

test "a write to any other device fails" {
  kiosk = with_null_device(system: ["dev/zero|"], data: ["dev/null|", "log -> dev/null"])
  path = each("/dev/zero", "/data/dev/null", "/data/log", "/data/dev/")
  expect faults(kiosk, "write {path}") == ([:special], [:special])
}

test "the folder that has the null device can be read, but not written" {
  expect faults(with_dev(:scratch), "read /") == ([], [])
  expect faults(with_dev(:scratch, ["null|"]), "read /dev/") == ([], [])
  expect faults(with_dev(:scratch), each("erase /dev/", "write /dev/")) == in_dev
  expect faults(with_dev(:persistent), "survive /dev/") == in_dev
  expect faults(with_dev(:system), "write /dev/") == ([:read_only], [:read_only])
}

test "a link to the null device fails its folder only if that has to survive" {
  kiosk = with_null_device(data: ["app/log -> /dev/null"], scratch: ["log -> /data/app/log"])
  expect faults(kiosk, each("write /data/", "read /data/", "erase /tmp/")) == ([], [])
  expect faults(kiosk, "survive /data/") == ([:discarded], [:discarded])
  expect faults(with_dev(:persistent, ["log -> null"]), "survive /dev/") == in_dev
}

test "a link that goes on past the null device fails its folder" {
  kiosk = with_null_device(data: [each("log -> /dev/null/", "log -> /dev/null/../null")])
  expect faults(kiosk, "write /data/") == ([:blocked(:not_folder)], [:blocked(:not_folder)])
}

test "a link to the null device can still be lost at restart" {
  expect lost(with_null_device(scratch: ["log -> /dev/null"]), "read /tmp/") == ["/tmp/log"]
}

test "erase can't leave a folder in persistent storage on its way to the null device" {
  expect faults(with_null_device(), "erase /data/ABC123/../../dev/null mkdir")
    == ([:folder_kept], [:folder_kept])
}

test "a write fails at /dev whatever is there, and so does the folder that has it" {
  (item, path) = each(("dev", "/dev"), ("dev/", "/dev"), ("dev/a/b", "/dev/a/b"))
  kiosk = Kiosk(area(:persistent, [item]))
  expect faults(kiosk, "{each("survive", "write")} {each(path, "/")}") == in_dev
  expect faults(kiosk, "read /") == ([], [])
}

test "a file at /dev is named in its turn among the root's other faults" {
  kiosk = Kiosk(area(:persistent, ["a|", "b", "dev", "e", "f|"]))
  in_order: List<Fault> = [:special, :among_devices, :special]
  expect faults(kiosk, "survive /") == (in_order, in_order)
}

test "a write through a /dev that's a link is judged where it ends" {
  expect faults(Kiosk(area(:persistent, ["dev -> opt/dev", "opt/dev/"])), "write /dev/sda")
    == ([], [])
}

test "a write fails at /dev even if it's missing, but the root then passes" {
  kiosk = Kiosk(area(:scratch, []))
  expect faults(kiosk, each("erase /dev", "erase /dev/ mkdir", "erase /dev/sda mkdir")) == in_dev
  expect faults(kiosk, each("erase /", "erase /dev/shm/a mkdir")) == ([], [])
}

test "a wrong area or a staged device keeps its own reason in /dev" {
  expect faults(with_dev(:persistent), "erase /dev/sda") == ([:kept], [:kept])
  expect faults(with_dev(:scratch, ["sda|"]), "erase /dev/sda") == ([:special], [:among_devices])
}

test "/dev/shm is written like any other place only where it's scratch space" {
  var kiosk = with_dev(:persistent, ["shm/job/", "shm2/"])
  kiosk.attach(place("/dev/shm/job"), area(:scratch, ["log -> ../../stdout"]))
  kiosk.attach(place("/dev/shm2"), area(:scratch, []))
  expect faults(kiosk, each("write /dev/shm/", "write /dev/shm/a", "write /dev/shm2/a")) == in_dev
  expect faults(kiosk, "erase /dev/shm/job/a") == ([], [])
  expect faults(kiosk, "write /dev/shm/job/") == ([:among_devices], [])
}
