// What must never happen on a kiosk. These are proved of the model and of what a need means, and
// the code is proved to agree with both.
part proofs/walks

import ./kiosk { Kiosk, Start }
import ./meaning
import ./model { Name, Walk }
import ./needs { Kind, Need }

// If a folder's need is met, no path that goes down from that folder lands in the wrong storage,
// whatever links it meets, and even if it names a new file.
pub proof fn nothing_leaks_from_a_folder(kiosk: Kiosk, need: Need, start: Start, names: [Name]) {
  spec top = meaning.landing(kiosk, need, start)

  require meaning.is_met(kiosk, need), top.end == :found(:folder), goes_down(names)

  spec write = model.finish(kiosk, start, false, Walk { place: top.place, names })
  claim if need.kind == :erase and write.end is not :blocked(_) {
    model.storage(kiosk, write.place) == :scratch or meaning.ends_at_null_device(kiosk, write)
  }

  claim if need.kind == :survive and write.end is not :blocked(_) {
    model.storage(kiosk, write.place) == :persistent
  }

  // What has to survive is never thrown away.
  claim if need.kind == :survive { not meaning.ends_at_null_device(kiosk, write) }

  // Nor does a write land where Linux may have a device. If there's no /dev, it can make that name.
  claim if need.kind != :read and write.end is not :blocked(_) {
    not model.is_within(write.place, ["dev"])
      or meaning.ends_at_null_device(kiosk, write)
      or (model.is_within(write.place, ["dev", "shm"])
        and model.storage(kiosk, write.place) == :scratch)
      or (write.place == ["dev"] and write.end == :vacant)
  }

  spec probe = Walk { place: top.place, names: [] }
  walk_stays_allowed(kiosk, need.kind, start, top.place, [], Walk { ..probe, names }, probe, names)
}

pub spec fn goes_down(names: [Name]) -> Bool {
  every name in names { name != ".." and not name.has('/') }
}

// A path that passes `read` never opens a file that's staged in scratch space, at either start,
// whatever the steps make.
pub proof fn nothing_read_is_wiped(kiosk: Kiosk, need: Need, start: Start) {
  require need.kind == :read, not need.makes_folders, meaning.is_met(kiosk, need)

  spec opened = meaning.landing(kiosk, need, start)
  claim if opened.end == :found(:file) { not model.is_wiped_file(kiosk, opened.place) }

  first_start_walks_alike(kiosk, Walk { place: [], names: need.path.parts('/') })
}

// If a folder passes `read`, every path that opens something by going down from it at the first
// start opens the same thing after a restart, whatever links it meets.
pub proof fn nothing_vanishes_from_a_folder(kiosk: Kiosk, need: Need, names: [Name]) {
  spec top = meaning.landing(kiosk, need, :first)

  require need.kind == :read, not need.makes_folders
  require meaning.is_met(kiosk, need), top.end == :found(:folder), goes_down(names)

  spec walk = Walk { place: top.place, names }
  spec opened = model.finish(kiosk, :first, false, walk)
  claim meaning.landing(kiosk, need, :restart) == top
  claim if opened.end is :found(_) { model.finish(kiosk, :restart, false, walk) == opened }

  // That's never just a new file with the name of one that was staged in scratch space.
  claim if opened.end == :found(:file) { not model.is_wiped_file(kiosk, opened.place) }

  first_start_walks_alike(kiosk, Walk { place: [], names: need.path.parts('/') })
  walk_loses_nothing(kiosk, top.place, [], walk, Walk { place: top.place, names: [] }, names)
}

// An area is never at a different folder at the first start, though its point is only resolved for
// a restart.
pub proof fn attachment_point_never_moves(kiosk: Kiosk, point: Str) {
  spec later = model.landing(kiosk, :restart, point, false)

  require later.end == :found(:folder)

  claim model.landing(kiosk, :first, point, false) == later

  first_start_walks_alike(kiosk, Walk { place: [], names: point.parts('/') })
}
