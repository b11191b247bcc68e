import ./samples { area, place, sample }

test "a place belongs to the innermost area, by whole names" {
  var kiosk = sample(data: ["cache/"])
  kiosk.attach(place("/data/cache"), area(:scratch, []))
  expect kiosk.storage_at(place("/")) == :system
  expect kiosk.storage_at(place("/data")) == :persistent
  expect kiosk.storage_at(place("/database")) == :system
  expect kiosk.storage_at(place("/data/cache/x")) == :scratch
}

test "an area takes the place of what's beneath it" {
  kiosk = sample(system: ["data/old", "data/both/"], data: ["both"])
  start = each(Start.all)
  expect kiosk.entry_at(place("/data/old"), start) is none
  expect kiosk.entry_at(place("/data/both"), start) == :file
}

test "a restart empties scratch space, and uncovers nothing" {
  kiosk = sample(system: ["tmp/a"], scratch: ["a -> b"])
  expect kiosk.entry_at(place("/tmp/a"), :first) == :link("b")
  expect kiosk.entry_at(place("/tmp/a"), :restart) is none
  expect kiosk.entry_at(place("/tmp"), :restart) == :folder
}
