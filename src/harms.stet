// What must never happen on a kiosk. These are proved of the model and of what a need means, and
// the code is proved to agree with both.
part proofs/harms, proofs/null_device

import ./kiosk { Kiosk, Start }
import ./meaning
import ./model { Name, Spot, Walk }
import ./needs { Kind, Need }

// If a folder's need is met, no path that goes down from that folder lands in the wrong storage,
// whatever links it meets, and even if it names a new file.
pub proof fn nothing_leaks_from_a_folder(kiosk: Kiosk, need: Need, start: Start, names: [Name]) {
  spec top = meaning.landing(kiosk, need, start)

  require meaning.is_met(kiosk, need), top.end == :found(:folder), goes_down(names)

  spec write = model.finish(kiosk, start, false, Walk { place: top.place, names })
  claim if need.kind == :erase and write.end is not :blocked(_) {
    model.storage(kiosk, write.place) == :scratch or meaning.ends_at_null_device(kiosk, write)
  }

  claim if need.kind == :survive and write.end is not :blocked(_) {
    model.storage(kiosk, write.place) == :persistent
  }

  // What has to survive is never thrown away.
  claim if need.kind == :survive { not meaning.ends_at_null_device(kiosk, write) }

  // Nor does a write land where Linux may have a device. If there's no /dev, it can make that name.
  claim if need.kind != :read and write.end is not :blocked(_) {
    not model.is_within(write.place, ["dev"])
      or meaning.ends_at_null_device(kiosk, write)
      or (model.is_within(write.place, ["dev", "shm"])
        and model.storage(kiosk, write.place) == :scratch)
      or (write.place == ["dev"] and write.end == :vacant)
  }

  spec probe = Walk { place: top.place, names: [] }
  walk_stays_allowed(kiosk, need.kind, start, top.place, [], Walk { ..probe, names }, probe, names)
}

// A path that passes `read` never opens a file that's staged in scratch space, at either start,
// whatever the steps make.
pub proof fn nothing_read_is_wiped(kiosk: Kiosk, need: Need, start: Start) {
  require need.kind == :read, not need.makes_folders, meaning.is_met(kiosk, need)

  spec opened = meaning.landing(kiosk, need, start)
  claim if opened.end == :found(:file) { not model.is_wiped_file(kiosk, opened.place) }

  first_start_walks_alike(kiosk, Walk { place: [], names: need.path.parts('/') })
}

// If a folder passes `read`, every path that opens something by going down from it at the first
// start opens the same thing after a restart, whatever links it meets.
pub proof fn nothing_vanishes_from_a_folder(kiosk: Kiosk, need: Need, names: [Name]) {
  spec top = meaning.landing(kiosk, need, :first)

  require need.kind == :read, not need.makes_folders
  require meaning.is_met(kiosk, need), top.end == :found(:folder), goes_down(names)

  spec walk = Walk { place: top.place, names }
  spec opened = model.finish(kiosk, :first, false, walk)
  claim meaning.landing(kiosk, need, :restart) == top
  claim if opened.end is :found(_) { model.finish(kiosk, :restart, false, walk) == opened }

  // That's never just a new file with the name of one that was staged in scratch space.
  claim if opened.end == :found(:file) { not model.is_wiped_file(kiosk, opened.place) }

  first_start_walks_alike(kiosk, Walk { place: [], names: need.path.parts('/') })
  walk_loses_nothing(kiosk, top.place, [], walk, Walk { place: top.place, names: [] }, names)
}

pub spec fn goes_down(names: [Name]) -> Bool {
  every name in names { name != ".." and not name.has('/') }
}

// Nothing that's staged in scratch space has any effect on where a path leads after a restart.
pub proof fn restart_ignores_scratch(a: Kiosk, b: Kiosk, path: Str, makes_folders: Bool) {
  require differ_only_in_scratch(a, b)
  claim model.landing(a, :restart, path, makes_folders)
    == model.landing(b, :restart, path, makes_folders)

  walks_ignore_scratch(a, b, makes_folders, Walk { place: [], names: path.parts('/') })
}

// Nor on whether a need is met then, even by all that's inside its folder. But `read` fails for
// what a folder or a file loses, so there what's staged in scratch space can hurt, though it never
// helps.
pub proof fn verdict_ignores_scratch(a: Kiosk, b: Kiosk, need: Need) {
  require differ_only_in_scratch(a, b)

  spec top = meaning.landing(a, need, :restart).place
  spec is_staged_alike = model.is_wiped_file(a, top) == model.is_wiped_file(b, top)
  claim if need.kind != :read or (not need.path.ends_with("/") and is_staged_alike) {
    meaning.is_met_at(a, need, :restart) == meaning.is_met_at(b, need, :restart)
  }

  claim if has_empty_scratch(b) and meaning.is_met_at(a, need, :restart) {
    meaning.is_met_at(b, need, :restart)
  }

  // The path leads to the same place in both, and what holds inside one folder holds in the other.
  restart_ignores_scratch(a, b, need.path, need.makes_folders)
  contents_ignore_scratch(a, b, need.kind, top)
  contents_ignore_scratch(b, a, need.kind, top)
}

pub spec fn differ_only_in_scratch(a: Kiosk, b: Kiosk) -> Bool {
  if not identical(a.made, b.made) or a.has_null_device != b.has_null_device { return false }

  a.attachments.size == b.attachments.size and every at, one in a.attachments {
    other = b.attachments[at]
    one.point == other.point
      and one.area.storage == other.area.storage
      and (one.area.storage == :scratch or identical(one.area.tree, other.area.tree))
  }
}

pub spec fn has_empty_scratch(kiosk: Kiosk) -> Bool {
  every it in kiosk.attachments {
    it.area.storage != :scratch or it.area.tree.folders.is_empty()
  }
}

// An attachment point is only resolved for a restart, but it leads to the same folder at the first
// start.
pub proof fn attachment_point_never_moves(kiosk: Kiosk, point: Str) {
  spec later = model.landing(kiosk, :restart, point, false)

  require later.end == :found(:folder)

  claim model.landing(kiosk, :first, point, false) == later

  first_start_walks_alike(kiosk, Walk { place: [], names: point.parts('/') })
}

// A need whose path and folder never reach /dev/null is met just when it would be with no null
// device, and its path leads to the same place.
pub proof fn null_device_changes_no_other_need(bare: Kiosk, kiosk: Kiosk, need: Need) {
  require differ_only_in_null_device(bare, kiosk)
  require avoids_null(kiosk, need, :first), avoids_null(kiosk, need, :restart)
  claim meaning.is_met(bare, need) == meaning.is_met(kiosk, need)
  claim every start: Start {
    meaning.landing(bare, need, start) == meaning.landing(kiosk, need, start)
  }

  needs_ignore_null(bare, kiosk, need, :first)
  needs_ignore_null(bare, kiosk, need, :restart)
}

pub spec fn differ_only_in_null_device(bare: Kiosk, kiosk: Kiosk) -> Bool {
  not bare.has_null_device
    and kiosk.has_null_device
    and identical(bare.attachments, kiosk.attachments)
    and every start: Start {
      every spot: Spot {
        spot.place == model.dev_null()
          or model.entry(bare, start, spot.place) == model.entry(kiosk, start, spot.place)
      }
    }
}

// A path that reaches the null device stops there, so it's enough to look at where each one ends.
pub spec fn avoids_null(kiosk: Kiosk, need: Need, start: Start) -> Bool {
  walk = meaning.landing(kiosk, need, start)
  walk.place != model.dev_null()
    and if walk.end == :found(:folder) and need.path.ends_with("/") {
      contents_avoid_null(kiosk, start, walk.place)
    }
}

pub spec fn contents_avoid_null(kiosk: Kiosk, start: Start, top: [Name]) -> Bool {
  every descent: meaning.Descent {
    if meaning.descend(kiosk, start, top, descent.names) is some(folder) {
      every name: Name { entry_avoids_null(kiosk, start, folder, name) }
    }
  }
}

pub spec fn entry_avoids_null(kiosk: Kiosk, start: Start, folder: [Name], name: Name) -> Bool {
  model.entry(kiosk, start, folder + [name]) is none | some(:file)
    or (folder + [name] != model.dev_null()
      and meaning.opened(kiosk, start, folder, name).place != model.dev_null())
}
