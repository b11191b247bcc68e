// What doesn't affect a verdict: what's staged in scratch space, once the kiosk has restarted, and
// a null device that a need never reaches. Each rule compares two kiosks that differ only in that.
// As in harms.stet, they're proved of the model and of what a need means.
part proofs/scratch, proofs/null_device

import ./kiosk { Kiosk, Start }
import ./meaning
import ./model { Name, Spot, Walk }
import ./needs { Kind, Need }

// Nothing that's staged in scratch space has any effect on where a path leads after a restart.
pub proof fn restart_ignores_scratch(a: Kiosk, b: Kiosk, path: Str, makes_folders: Bool) {
  require differ_only_in_scratch(a, b)
  claim model.landing(a, :restart, path, makes_folders)
    == model.landing(b, :restart, path, makes_folders)

  walks_ignore_scratch(a, b, makes_folders, Walk { place: [], names: path.parts('/') })
}

// Nor on whether a need is met then, even by all that's inside its folder. But `read` fails for
// what a folder or a file loses, so there what's staged in scratch space can hurt, though it never
// helps.
pub proof fn verdict_ignores_scratch(a: Kiosk, b: Kiosk, need: Need) {
  require differ_only_in_scratch(a, b)

  spec top = meaning.landing(a, need, :restart).place
  spec is_staged_alike = model.is_wiped_file(a, top) == model.is_wiped_file(b, top)
  claim if need.kind != :read or (not need.path.ends_with("/") and is_staged_alike) {
    meaning.is_met_at(a, need, :restart) == meaning.is_met_at(b, need, :restart)
  }

  claim if has_empty_scratch(b) and meaning.is_met_at(a, need, :restart) {
    meaning.is_met_at(b, need, :restart)
  }

  // The path leads to the same place in both, and what holds inside one folder holds in the other.
  restart_ignores_scratch(a, b, need.path, need.makes_folders)
  contents_ignore_scratch(a, b, need.kind, top)
  contents_ignore_scratch(b, a, need.kind, top)
}

pub spec fn differ_only_in_scratch(a: Kiosk, b: Kiosk) -> Bool {
  if not identical(a.made, b.made) or a.has_null_device != b.has_null_device { return false }

  a.attachments.size == b.attachments.size and every at, one in a.attachments {
    other = b.attachments[at]
    one.point == other.point
      and one.area.storage == other.area.storage
      and (one.area.storage == :scratch or identical(one.area.tree, other.area.tree))
  }
}

pub spec fn has_empty_scratch(kiosk: Kiosk) -> Bool {
  every it in kiosk.attachments {
    it.area.storage != :scratch or it.area.tree.folders.is_empty()
  }
}

// A need whose path and folder never reach /dev/null is met just when it would be with no null
// device, and its path leads to the same place.
pub proof fn null_device_changes_no_other_need(bare: Kiosk, kiosk: Kiosk, need: Need) {
  require differ_only_in_null_device(bare, kiosk)
  require avoids_null(kiosk, need, :first), avoids_null(kiosk, need, :restart)
  claim meaning.is_met(bare, need) == meaning.is_met(kiosk, need)
  claim every start: Start {
    meaning.landing(bare, need, start) == meaning.landing(kiosk, need, start)
  }

  needs_ignore_null(bare, kiosk, need, :first)
  needs_ignore_null(bare, kiosk, need, :restart)
}

pub spec fn differ_only_in_null_device(bare: Kiosk, kiosk: Kiosk) -> Bool {
  not bare.has_null_device
    and kiosk.has_null_device
    and identical(bare.attachments, kiosk.attachments)
    and every start: Start {
      every spot: Spot {
        spot.place == model.dev_null()
          or model.entry(bare, start, spot.place) == model.entry(kiosk, start, spot.place)
      }
    }
}

// A path that reaches the null device stops there, so it's enough to look at where each one ends.
pub spec fn avoids_null(kiosk: Kiosk, need: Need, start: Start) -> Bool {
  walk = meaning.landing(kiosk, need, start)
  walk.place != model.dev_null()
    and if walk.end == :found(:folder) and need.path.ends_with("/") {
      contents_avoid_null(kiosk, start, walk.place)
    }
}

pub spec fn contents_avoid_null(kiosk: Kiosk, start: Start, top: [Name]) -> Bool {
  every descent: meaning.Descent {
    if meaning.descend(kiosk, start, top, descent.names) is some(folder) {
      every name: Name { entry_avoids_null(kiosk, start, folder, name) }
    }
  }
}

pub spec fn entry_avoids_null(kiosk: Kiosk, start: Start, folder: [Name], name: Name) -> Bool {
  model.entry(kiosk, start, folder + [name]) is none | some(:file)
    or (folder + [name] != model.dev_null()
      and meaning.opened(kiosk, start, folder, name).place != model.dev_null())
}
