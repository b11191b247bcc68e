// What it means for a need to be met and for a step to run, in the model's terms.
import ./kiosk { Kiosk, Start, Storage }
import ./model { Name, Spot, Walk }
import ./needs { Kind, Need }
import ./steps { Step }
import ./tree { Entry }

pub spec fn is_met(kiosk: Kiosk, need: Need) -> Bool {
  is_met_at(kiosk, need, :first)
    and is_met_at(kiosk, need, :restart)
    and (need.kind != :survive
      or landing(kiosk, need, :first).place == landing(kiosk, need, :restart).place)
}

pub spec fn is_met_at(kiosk: Kiosk, need: Need, start: Start) -> Bool {
  ends_well(kiosk, need, start) and not leaves_a_folder(kiosk, need, start)
}

// The place where the path ends suits the need, and so does all that's inside it.
pub spec fn ends_well(kiosk: Kiosk, need: Need, start: Start) -> Bool {
  walk = landing(kiosk, need, start)
  suits(kiosk, need.kind, start, walk)
    and if walk.end == :found(:folder) {
      need.path.ends_with("/") and holds_throughout(kiosk, need.kind, start, walk.place)
    }
}

pub spec fn leaves_a_folder(kiosk: Kiosk, need: Need, start: Start) -> Bool {
  need.kind == :erase and any folder in landing(kiosk, need, start).made {
    model.storage(kiosk, folder) == :persistent
  }
}

pub spec fn landing(kiosk: Kiosk, need: Need, start: Start) -> Walk {
  model.landing(kiosk, start, need.path, need.makes_folders)
}

pub spec fn suits(kiosk: Kiosk, kind: Kind, start: Start, walk: Walk) -> Bool {
  if walk.end == :found(:file) and misses_contents(kiosk, kind, start, walk.place) { return false }
  if kind == :read { return walk.end is :found(_) }
  if ends_at_null_device(kiosk, walk) { return kind != :survive }
  walk.end is :vacant | :found(:file) | :found(:folder) and place_suits(kiosk, kind, walk.place)
}

// A step can make a file's name again, but not what was staged in it.
pub spec fn misses_contents(kiosk: Kiosk, kind: Kind, start: Start, file: [Name]) -> Bool {
  kind == :read and start == :restart and model.is_wiped_file(kiosk, file)
}

pub spec fn ends_at_null_device(kiosk: Kiosk, walk: Walk) -> Bool {
  walk.end == :found(:special) and model.is_null_device(kiosk, walk.place)
}

pub spec fn place_suits(kiosk: Kiosk, kind: Kind, place: [Name]) -> Bool {
  allows(kind, model.storage(kiosk, place))
    and (kind == :read or not model.is_among_devices(kiosk, place))
}

pub spec fn allows(kind: Kind, storage: Storage) -> Bool {
  match kind {
    :survive => storage == :persistent
    :erase => storage == :scratch
    :write => storage != :system
    :read => true
  }
}

// Every entry suits the need, in each folder that can be reached by going down from `top`.
pub spec fn holds_throughout(kiosk: Kiosk, kind: Kind, start: Start, top: [Name]) -> Bool {
  every descent: Descent {
    if descend(kiosk, start, top, descent.names) is some(folder) {
      every name: Name { entry_suits(kiosk, kind, start, folder, name) }
    }
  }
}

// Any number of names, even more than a List could hold.
pub spec data Descent { names: List<Name> }

// The folder that's reached by opening each of these entries in turn.
pub spec fn descend(kiosk: Kiosk, start: Start, top: [Name], names: [Name]) -> List<Name>? {
  if names.size == 0 { return top }
  folder = try descend(kiosk, start, top, names[..names.size - 1])
  subfolder(kiosk, start, folder, names[names.size - 1])
}

// The folder that an entry is, or that it links to.
pub spec fn subfolder(kiosk: Kiosk, start: Start, folder: [Name], name: Name) -> List<Name>? {
  if model.entry(kiosk, start, folder + [name]) is none | some(:file) { return none }
  walk = opened(kiosk, start, folder, name)
  if walk.end == :found(:folder) { walk.place } else { none }
}

pub spec fn entry_suits(
  kiosk: Kiosk,
  kind: Kind,
  start: Start,
  folder: [Name],
  name: Name,
) -> Bool {
  match model.entry(kiosk, start, folder + [name]) {
    // A folder that's read mustn't lose anything that it had at the first start.
    none => kind != :read or model.entry(kiosk, :first, folder + [name]) is none
    some(:file) => place_suits(kiosk, kind, folder + [name])
      and not misses_contents(kiosk, kind, start, folder + [name])
    some(_) => suits(kiosk, kind, start, opened(kiosk, start, folder, name))
  }
}

pub spec fn opened(kiosk: Kiosk, start: Start, folder: [Name], name: Name) -> Walk {
  model.finish(kiosk, start, false, Walk { place: folder, names: name.parts('/') })
}

// A step can run if its source can be copied, its path isn't blocked, and all that it wants is
// there already or can be made.
pub spec fn can_run(kiosk: Kiosk, step: Step, start: Start) -> Bool {
  has_source(kiosk, step, start)
    and step_landing(kiosk, step, start).end is not :blocked(_)
    and every below: Spot { has_room(kiosk, step, start, below.place) }
}

pub spec fn has_source(kiosk: Kiosk, step: Step, start: Start) -> Bool {
  :copy_of(source) = step.action else return true
  walk = source_landing(kiosk, source, start)
  walk.end == :found(:folder)
    and model.storage(kiosk, walk.place) == :system
    and every it in kiosk.attachments {
      it.point == walk.place or not model.is_within(it.point, walk.place)
    }
}

pub spec fn has_room(kiosk: Kiosk, step: Step, start: Start, below: [Name]) -> Bool {
  entry = wanted(kiosk, step, start, below) else return true
  walk = step_landing(kiosk, step, start)
  if walk.made.has(walk.place + below) { return entry == :folder }
  model.can_have(kiosk, start, walk.place + below, entry)
}

// All that a step asks for at a place, including the folders on its way.
pub spec fn asked_for(kiosk: Kiosk, step: Step, start: Start, place: [Name]) -> Entry? {
  walk = step_landing(kiosk, step, start)
  if walk.made.has(place) { return :folder }
  if not model.is_within(place, walk.place) { return none }

  wanted(kiosk, step, start, place[walk.place.size..])
}

// What a step wants at these names below the end of its path.
pub spec fn wanted(kiosk: Kiosk, step: Step, start: Start, below: [Name]) -> Entry? {
  match step.action {
    :file if below.size == 0 => :file
    :link(target) if below.size == 0 => :link(target)
    :copy_of(source) => inside(kiosk, source_landing(kiosk, source, start).place, below)
    else => none
  }
}

// What's found by going down from a read-only folder through folders alone, and never a link.
pub spec fn inside(kiosk: Kiosk, top: [Name], below: [Name]) -> Entry? {
  if below.size == 0 { return none }
  if below.size > 1 and inside(kiosk, top, below[..below.size - 1]) != :folder { return none }

  model.entry(kiosk, :restart, top + below)
}

pub spec fn step_landing(kiosk: Kiosk, step: Step, start: Start) -> Walk {
  match step.action {
    :folder | :copy_of(_) =>
      model.landing_by(kiosk, start, step.path.trim_prefix("/") + "/", true, :lasting)
    :file => model.landing_by(kiosk, start, step.path, true, :lasting)
    :link(_) => model.landing_by(kiosk, start, step.path, true, :lasting_but_last)
  }
}

pub spec fn source_landing(kiosk: Kiosk, source: [u8], start: Start) -> Walk {
  model.landing_by(kiosk, start, source, false, :lasting)
}
