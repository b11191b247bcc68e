// What it means for a need to be met, in the model's terms.
import ./kiosk { Kiosk, Start, Storage }
import ./model { Name, Walk }
import ./needs { Kind, Need }

pub spec fn is_met(kiosk: Kiosk, need: Need) -> Bool {
  is_met_at(kiosk, need, :first)
    and is_met_at(kiosk, need, :restart)
    and (need.kind != :survive
      or landing(kiosk, need, :first).place == landing(kiosk, need, :restart).place)
}

pub spec fn is_met_at(kiosk: Kiosk, need: Need, start: Start) -> Bool {
  ends_well(kiosk, need, start) and not leaves_a_folder(kiosk, need, start)
}

// The place where the path ends suits the need, and so does all that's inside it.
pub spec fn ends_well(kiosk: Kiosk, need: Need, start: Start) -> Bool {
  walk = landing(kiosk, need, start)
  suits(kiosk, need.kind, walk)
    and if walk.end == :found(:folder) {
      need.path.ends_with("/") and holds_throughout(kiosk, need.kind, start, walk.place)
    }
}

pub spec fn leaves_a_folder(kiosk: Kiosk, need: Need, start: Start) -> Bool {
  need.kind == :erase and any folder in landing(kiosk, need, start).made {
    model.storage(kiosk, folder) == :persistent
  }
}

pub spec fn landing(kiosk: Kiosk, need: Need, start: Start) -> Walk {
  model.landing(kiosk, start, need.path, need.makes_folders)
}

pub spec fn suits(kiosk: Kiosk, kind: Kind, walk: Walk) -> Bool {
  if kind == :read { return walk.end is :found(_) }
  walk.end is :vacant | :found(:file) | :found(:folder)
    and allows(kind, model.storage(kiosk, walk.place))
}

pub spec fn allows(kind: Kind, storage: Storage) -> Bool {
  match kind {
    :survive => storage == :persistent
    :erase => storage == :scratch
    :write => storage != :system
    :read => true
  }
}

// Every entry suits the need, in each folder that can be reached by going down from `top`.
pub spec fn holds_throughout(kiosk: Kiosk, kind: Kind, start: Start, top: [Name]) -> Bool {
  every descent: Descent {
    if descend(kiosk, start, top, descent.names) is some(folder) {
      every name: Name { entry_suits(kiosk, kind, start, folder, name) }
    }
  }
}

// Any number of names, even more than a List could hold.
pub spec data Descent { names: List<Name> }

// The folder that's reached by opening each of these entries in turn.
pub spec fn descend(kiosk: Kiosk, start: Start, top: [Name], names: [Name]) -> List<Name>? {
  if names.size == 0 { return top }
  folder = try descend(kiosk, start, top, names[..names.size - 1])
  subfolder(kiosk, start, folder, names[names.size - 1])
}

// The folder that an entry is, or that it links to.
pub spec fn subfolder(kiosk: Kiosk, start: Start, folder: [Name], name: Name) -> List<Name>? {
  if model.entry(kiosk, start, folder + [name]) is none | some(:file) { return none }
  walk = opened(kiosk, start, folder, name)
  if walk.end == :found(:folder) { walk.place } else { none }
}

pub spec fn entry_suits(
  kiosk: Kiosk,
  kind: Kind,
  start: Start,
  folder: [Name],
  name: Name,
) -> Bool {
  match model.entry(kiosk, start, folder + [name]) {
    // A folder that's read mustn't lose anything that it had at the first start.
    none => kind != :read or model.entry(kiosk, :first, folder + [name]) is none
    some(:file) => allows(kind, model.storage(kiosk, folder + [name]))
    some(_) => suits(kiosk, kind, opened(kiosk, start, folder, name))
  }
}

pub spec fn opened(kiosk: Kiosk, start: Start, folder: [Name], name: Name) -> Walk {
  model.finish(kiosk, start, false, Walk { place: folder, names: name.parts('/') })
}
