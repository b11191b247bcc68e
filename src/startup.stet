// Runs the startup steps on the imagined kiosk, both at the first start and after a restart.
part proofs/starts, proofs/copies

import ./findings { Fault, Finding }
import ./kiosk { Kiosk, Start }
import ./meaning
import ./model { Name, Spot, Walk }
import ./routes { Following, Route }
import ./steps { Step }
import ./tree { Entry, Place }

// There's a finding for each start at which the step fails.
pub data FailedStep { step: Step, findings: List<Finding> }

data Item { place: Place, entry: Entry }

// Stops at the first step that fails at either start.
pub fn run(edit kiosk: Kiosk, stated: [Step]) {
  claim terminates
  claim if succeeds {
    every step in stated { run_step(_, step) returned _ }
  }

  // What's staged stays as it is, so the same files are hidden.
  claim identical(kiosk.attachments, (old kiosk).attachments)
  claim every spot: Spot { is_unharmed(old kiosk, kiosk, spot.place) }

  // No step can make a null device, or take it away.
  claim kiosk.has_null_device == (old kiosk).has_null_device

  for step in stated { run_step(edit kiosk, step) }
}

// If a place has changed at one start, it was free and isn't read-only, and every start now has the
// same thing there.
spec fn is_unharmed(before: Kiosk, after: Kiosk, place: [Name]) -> Bool {
  every start: Start {
    if model.entry(after, start, place) != model.entry(before, start, place) {
      model.entry(before, start, place) is none
        and model.storage(before, place) != :system
        and model.entry(after, :first, place) == model.entry(after, :restart, place)
    }
  }
}

fn run_step(edit kiosk: Kiosk, step: Step) {
  claim succeeds
    == (meaning.can_run(old kiosk, step, :first) and meaning.can_run(old kiosk, step, :restart))
  claim if fails { identical(kiosk, old kiosk) }
  claim identical(kiosk.attachments, (old kiosk).attachments)
  claim every spot: Spot { is_unharmed(old kiosk, kiosk, spot.place) }

  // Each start gains just what the step asks for at that start.
  claim if succeeds {
    every start: Start {
      every spot: Spot {
        asked = meaning.asked_for(old kiosk, step, start, spot.place)
        model.entry(kiosk, start, spot.place)
          == (model.entry(old kiosk, start, spot.place) else asked)
      }
    }
  }

  var findings = List<Finding>()
  _ = plan(kiosk, step, :first) catch finding { findings.push(finding) }
  items = plan(kiosk, step, :restart) catch finding {
    fail FailedStep { step, findings: findings + [finding] }
  }

  if not findings.is_empty() { fail FailedStep { step, findings } }

  // The first start needs the same things at the same places, but may have some of them staged.
  prove every spot: Spot { serves_both(kiosk, step, spot.place) } by {
    step_asks_alike(kiosk, step, spot.place)
  }

  make_all(edit kiosk, items, step.origin)
}

fn make_all(edit kiosk: Kiosk, items: [Item], origin: Str) {
  proved require every item in items {
    model.can_have(kiosk, :first, item.place, item.entry)
      and model.can_have(kiosk, :restart, item.place, item.entry)
      and every other in items { other.place != item.place or other.entry == item.entry }
  }

  claim has_gained(old kiosk, kiosk, items)

  for at, item in items {
    invariant has_gained(old kiosk, kiosk, items[..at])

    kiosk.make(item.place, item.entry, origin)
  }
}

spec fn has_gained(before: Kiosk, after: Kiosk, items: [Item]) -> Bool {
  identical(after.attachments, before.attachments) and every start: Start {
    (every item in items { model.entry(after, start, item.place) == item.entry })
      and every spot: Spot {
        model.entry(after, start, spot.place) == model.entry(before, start, spot.place)
          or has_item_at(items, spot.place)
      }
  }
}

spec fn has_item_at(items: [Item], place: [Name]) -> Bool {
  any item in items { item.place == place }
}

// Returns all that a step needs at one start, whether or not it's there already.
fn plan(kiosk: Kiosk, step: Step, start: Start) -> List<Item> {
  claim succeeds == meaning.can_run(kiosk, step, start)
  claim if succeeds {
    every item in result {
      meaning.asked_for(kiosk, step, start, item.place) == item.entry
    }
  }

  claim if succeeds {
    every spot: Spot {
      meaning.asked_for(kiosk, step, start, spot.place) is none or has_item_at(result, spot.place)
    }
  }

  wanted = wanted_by(kiosk, step, start)
  route = route_of(kiosk, step, start)
  if route.end is :blocked(obstacle) { fail Finding { start, route, fault: :blocked(obstacle) } }

  var items = route.made.map(folder => Item { place: folder, entry: :folder })
  for at, item in wanted {
    invariant every done in wanted[..at] {
      meaning.has_room(kiosk, step, start, done.place)
        and has_item_at(items, route.place + done.place)
    }

    invariant every folder in route.made { has_item_at(items, folder) }
    invariant every it in items { meaning.asked_for(kiosk, step, start, it.place) == it.entry }

    place = (copy route.place) + item.place
    if fault_of(kiosk, start, route, place, item.entry) is some(fault) {
      proof if meaning.can_run(kiosk, step, start) {
        room_was_checked(kiosk, step, start, Spot { place: item.place })
      }

      fail Finding { start, route: Route { ..route, place }, fault }
    }

    prove place[route.place.size..] == item.place
    items.push(Item { place, entry: item.entry })
  }

  prove every spot: Spot {
    meaning.asked_for(kiosk, step, start, spot.place) is none or has_item_at(items, spot.place)
  } by {
    if model.is_within(spot.place, route.place) {
      below = Spot { place: spot.place[route.place.size..] }
      prove route.place + below.place == spot.place
      prove meaning.wanted(kiosk, step, start, below.place) is none
        or has_item_at(wanted, below.place)
    }
  }

  items
}

// Returns what a step wants, by its place below the end of the step's path.
fn wanted_by(kiosk: Kiosk, step: Step, start: Start) -> List<Item> {
  claim succeeds == meaning.has_source(kiosk, step, start)
  claim if succeeds {
    every item in result { meaning.wanted(kiosk, step, start, item.place) == item.entry }
  }

  claim if succeeds {
    every below: Spot {
      meaning.wanted(kiosk, step, start, below.place) is none or has_item_at(result, below.place)
    }
  }

  match step.action {
    :folder => []
    :file => [Item { place: [], entry: :file }]
    :link(target) => [Item { place: [], entry: :link(target) }]
    :copy_of(source) => {
      var items = List<Item>()
      add_contents(edit items, kiosk, folder_to_copy(kiosk, source, start), [])
      items
    }
  }
}

fn folder_to_copy(kiosk: Kiosk, source: Str, start: Start) -> Place {
  route = routes.follow(kiosk, start, source, following: :lasting)
  if route.end == :blocked(:wiped_link) {
    fail Finding { start, route, fault: :blocked(:wiped_link) }
  }

  if route.end != :found(:folder) or not is_wholly_read_only(kiosk, route.place) {
    fail Finding { start, route, fault: :uncopyable }
  }

  route.place
}

fn is_wholly_read_only(kiosk: Kiosk, folder: Place) -> Bool {
  kiosk.storage_at(folder) == :system
    and not kiosk.attachments.any(
      it => it.point.size > folder.size and it.point.starts_with(folder)
    )
}

// Adds all that's in the folder at `above` under `top`, in name order, with each folder's contents
// just after it. `top` is read-only, so it has the same at either start.
fn add_contents(edit items: List<Item>, kiosk: Kiosk, top: Place, above: Place) {
  proved require above.is_empty()
    or (meaning.inside(kiosk, top, above) == :folder and has_item_at(items, above))
  proved require is_all_inside(kiosk, top, items)
  claim is_all_inside(kiosk, top, items) and has_all_from(kiosk, top, items, above)
  claim every item in old items { items.has(item) }
  decreases model.listings(kiosk).count(folder => folder.size >= top.size + above.size)

  names = kiosk.names_in((copy top) + above, :restart)
  for at, name in names {
    invariant is_all_inside(kiosk, top, items)

    // Each name so far has been added, with all that's inside it.
    invariant every done in names[..at] { has_all_from(kiosk, top, items, above + [done]) }

    spec before = items
    below = (copy above) + [name]
    entry = kiosk.entry_at((copy top) + below, :restart) else panic("a listed name has an entry")
    items.push(Item { place: below, entry })
    if entry == :folder { add_contents(edit items, kiosk, top, below) }

    proof if entry != :folder { leaf_is_complete(kiosk, top, items, below) }
    prove every done in names[..at] { has_all_from(kiosk, top, items, above + [done]) } by {
      more_is_complete(kiosk, top, before, items, above + [done])
    }
  }

  proof folder_is_complete(kiosk, top, items, above, names)
}

fn route_of(kiosk: Kiosk, step: Step, start: Start) -> Route {
  claim model.agrees(result, meaning.step_landing(kiosk, step, start))

  // Every step makes its path's missing folders, as `mkdir -p` does.
  makes_folders = true
  match step.action {
    // A final slash has the last name made too. It takes the place of the first, which `follow`
    // doesn't need, so that it doesn't count toward the limit on a path's length.
    :folder | :copy_of(_) =>
      routes.follow(kiosk, start, "{step.path.trim_prefix("/")}/", makes_folders, :lasting)
    :file => routes.follow(kiosk, start, step.path, makes_folders, :lasting)
    :link(_) => routes.follow(kiosk, start, step.path, makes_folders, :lasting_but_last)
  }
}

// Says why an entry can't be had at a place, once the route has made its folders.
fn fault_of(kiosk: Kiosk, start: Start, route: Route, place: Place, entry: Entry) -> Fault? {
  present: Entry? = if route.made.has(place) { :folder } else { kiosk.entry_at(place, start) }
  if present == entry { return none }
  if present is not none { return :occupied }
  if kiosk.storage_at(place) != :system { return none }

  if entry == :folder { :blocked(:read_only) } else { :read_only }
}
