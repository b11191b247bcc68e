import ./samples { area, place, sample }
import ./tree { path_of }

test "an attachment point is resolved through links" {
  var kiosk = sample(system: ["var/cache -> ../data/cache"], data: ["cache/"])
  attach(edit kiosk, "/var/cache", area(:scratch, []))
  expect kiosk.storage_at(place("/data/cache/x")) == :scratch
}

test "an attachment point has to be a folder that's there after a restart" {
  var kiosk = sample(system: ["file", "mnt/"], scratch: ["inner/", "link -> /mnt"])
  point = each("/missing", "/file", "/tmp/inner", "/tmp/link")
  expect attach(edit kiosk, point, area(:persistent, [])) fails Unattached {
    refusal: :no_folder,
    ..,
  }
}

test "an area can't cover an earlier one" {
  var kiosk = sample(system: ["var/lib/", "top -> /"])
  attach(edit kiosk, "/var/lib", area(:persistent, []))
  point = each("/var", "/var/lib", "/", "/top")
  expect attach(edit kiosk, point, area(:scratch, [])) fails Unattached { refusal: :covers(_), .. }
}

test "all that's beneath an attachment point is hidden, and nothing else" {
  var kiosk = sample(
    system: ["database/a", "data/seed/b", "tmp/link -> /"],
    data: ["kept", "cache/old", "seed/b"],
    scratch: ["c"],
  )

  attach(edit kiosk, "/data/cache", area(:scratch, []))
  found = hidden_entries(kiosk).map(it => "{it.staged_in} {path_of(it.below)} {it.cover}")
  expect found.sorted() == ["0 /data/seed 1", "0 /data/seed/b 1", "0 /tmp/link 2", "1 /cache/old 3"]
}
