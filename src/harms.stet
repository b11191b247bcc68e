// What must never happen to a kiosk, proved of the model. The code is proved to agree with it.
import ./kiosk { Kiosk }
import ./model { Name, Walk }

// Nothing that's staged in scratch space has any effect on where a path leads after a restart.
pub proof fn restart_ignores_scratch(a: Kiosk, b: Kiosk, path: Str, makes_folders: Bool) {
  require differ_only_in_scratch(a, b)
  claim model.landing(a, :restart, path, makes_folders)
    == model.landing(b, :restart, path, makes_folders)

  walks_ignore_scratch(a, b, makes_folders, Walk { place: [], names: path.parts('/') })
}

pub spec fn differ_only_in_scratch(a: Kiosk, b: Kiosk) -> Bool {
  a.attachments.size == b.attachments.size and every at, one in a.attachments {
    other = b.attachments[at]
    one.point == other.point
      and one.area.storage == other.area.storage
      and (one.area.storage == :scratch or identical(one.area.tree, other.area.tree))
  }
}

proof fn walks_ignore_scratch(a: Kiosk, b: Kiosk, makes_folders: Bool, walk: Walk) {
  require differ_only_in_scratch(a, b)
  decreases (max(40 - walk.link_count, 0), walk.names.size)
  claim model.finish(a, :restart, makes_folders, walk)
    == model.finish(b, :restart, makes_folders, walk)

  if walk.names.size > 0 {
    lookups_ignore_scratch(a, b, walk.place + [walk.names[0]])
    prove model.step(a, :restart, makes_folders, walk)
      == model.step(b, :restart, makes_folders, walk)
    walks_ignore_scratch(a, b, makes_folders, model.step(a, :restart, makes_folders, walk))
  }
}

proof fn lookups_ignore_scratch(a: Kiosk, b: Kiosk, place: [Name]) {
  require differ_only_in_scratch(a, b)
  claim model.storage(a, place) == model.storage(b, place)
  claim model.entry(a, :restart, place) == model.entry(b, :restart, place)

  prove model.holder(a, place) == model.holder(b, place)
}
