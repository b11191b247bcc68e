import ./samples { area, place, sample, with_dev }

test "a place belongs to the innermost area, by whole names" {
  var kiosk = sample(data: ["cache/"])
  kiosk.attach(place("/data/cache"), area(:scratch, []))
  expect kiosk.storage_at(place("/")) == :system
  expect kiosk.storage_at(place("/data")) == :persistent
  expect kiosk.storage_at(place("/database")) == :system
  expect kiosk.storage_at(place("/data/cache/x")) == :scratch
}

test "an area takes the place of what's beneath it" {
  kiosk = sample(system: ["data/old", "data/both/"], data: ["both"])
  start = each(Start.all)
  expect kiosk.entry_at(place("/data/old"), start) is none
  expect kiosk.entry_at(place("/data/both"), start) == :file
}

test "a restart empties scratch space, and uncovers nothing" {
  kiosk = sample(system: ["tmp/a"], scratch: ["a -> b"])
  expect kiosk.entry_at(place("/tmp/a"), :first) == :link("b")
  expect kiosk.entry_at(place("/tmp/a"), :restart) is none
  expect kiosk.entry_at(place("/tmp"), :restart) == :folder
}

test "what's made is there at every start, whether or not it was staged too" {
  var kiosk = sample(scratch: ["lock/old.pid"])
  kiosk.make(place("/tmp/lock"), :folder, "steps:1")
  kiosk.make(place("/data/link"), :link("/tmp"), "steps:1")
  start = each(Start.all)
  expect kiosk.entry_at(place("/tmp/lock"), start) == :folder
  expect kiosk.entry_at(place("/data/link"), start) == :link("/tmp")
  expect (kiosk.entry_at(place("/tmp/lock/old.pid"), start) is none) == (start == :restart)
}

test "a folder lists what's staged and what's made once each, in the order of their bytes" {
  not_utf8 = system.decode_file_name([0x80])
  var kiosk = sample(scratch: ["b/", "d", "é/"])
  for name in [not_utf8[..], "c", "b", "a"] { kiosk.make(place("/tmp/{name}"), :folder, "steps:1") }
  kiosk.make(place("/tmp/e"), :file, "steps:1")
  expect kiosk.names_in(place("/tmp"), :first) == ["a", "b", "c", "d", "e", not_utf8, "é"]
  expect kiosk.names_in(place("/tmp"), :restart) == ["a", "b", "c", "e", not_utf8]
  expect kiosk.names_in(place("/tmp"), :first, skips_files: true) == ["a", "b", "c", not_utf8, "é"]
}

test "the null device is there at every start, in any area, even in the place of another device" {
  kiosk = with_dev(each(Storage.all), if each(false, true) { ["null|"] } else { [] })
  start = each(Start.all)
  expect kiosk.is_null_device(place("/dev/null"))
  expect kiosk.entry_at(place("/dev/null"), start) == :special
  expect kiosk.names_in(place("/dev"), start) == ["null"]
}

test "a file, a folder or a link at /dev/null stays, even if it's only there at the first start" {
  storage = each(Storage.all)
  (item, entry) =
    each(("null", Entry.file), ("null/", Entry.folder), ("null -> a", Entry.link("a")))
  kiosk = with_dev(storage, [item])
  expect not kiosk.is_null_device(place("/dev/null"))
  expect kiosk.entry_at(place("/dev/null"), :first) == entry
  expect kiosk.entry_at(place("/dev/null"), :restart)
    == if storage == :scratch { none } else { entry }
}

test "there's no null device unless /dev is itself a folder that's there after a restart" {
  (storage, item) = each(
    (Storage.system, "a"),
    (Storage.system, "dev"),
    (Storage.system, "dev -> opt/dev"),
    (Storage.scratch, "dev/"),
    (Storage.scratch, "dev/null|"),
  )

  var kiosk = Kiosk(area(storage, [item, "opt/dev/"]))
  kiosk.provide_null_device()
  expect not kiosk.has_null_device and kiosk.made.folders.is_empty()
}
