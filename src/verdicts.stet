// Checks a need against where its path leads, both at the first start and after a restart.
part proofs/contents

import ./findings { Fault, Finding }
import ./kiosk { Kiosk, Start, Storage }
import ./meaning
import ./model { Name }
import ./needs { Kind, Need }
import ./routes { Route }
import ./tree { Place }

// Returns what's wrong, so the need is met if there are no findings.
pub fn check(kiosk: Kiosk, need: Need) -> List<Finding> {
  // This is the whole rule. The claims after it spell out parts of it in other words, so that a
  // slip in meaning.stet can't go unnoticed. Those on a folder's contents are in harms.stet.
  claim result.is_empty() == meaning.is_met(kiosk, need)
  claim terminates

  // Any need: one that passes ends somewhere that suits it, at each start.
  claim if result.is_empty() {
    every start: Start { meets(kiosk, need.kind, start, route_of(kiosk, need, start)) }
  }

  // For a file that's at the same place at both starts, that's also enough, unless the need is
  // `erase` and leaves a folder behind.
  claim {
    before = route_of(kiosk, need, :first)
    after = route_of(kiosk, need, :restart)
    is_file = before.end is :vacant | :found(:file) and after.end is :vacant | :found(:file)
    if is_file and before.place == after.place {
      is_tidy = every start: Start { not meaning.leaves_a_folder(kiosk, need, start) }
      result.is_empty()
        == (meets(kiosk, need.kind, :first, before)
          and meets(kiosk, need.kind, :restart, after)
          and is_tidy)
    }
  }

  // `survive`: what's written is found by the same path after a restart.
  claim if result.is_empty() and need.kind == :survive {
    route_of(kiosk, need, :first).place == route_of(kiosk, need, :restart).place
  }

  // `erase`: passenger data lands only in scratch space or the null device, and nothing that's made
  // on the way outlasts a restart.
  claim if need.kind == :erase and result.is_empty() {
    every start: Start {
      route = route_of(kiosk, need, start)
      (model.storage(kiosk, route.place) == :scratch or model.is_null_device(kiosk, route.place))
        and every folder in route.made { model.storage(kiosk, folder) == :scratch }
    }
  }

  // `read`: all that it finds in scratch space after a restart is an area's top folder, the null
  // device or something that a step made. That a step's file doesn't stand in for a staged one is
  // `harms.nothing_read_is_wiped`.
  claim if result.is_empty() and need.kind == :read and not need.makes_folders {
    place = meaning.landing(kiosk, need, :restart).place
    model.storage(kiosk, place) != :scratch
      or model.is_made(kiosk, place)
      or any it in kiosk.attachments { it.point == place }
  }

  // Any write: the only device that it may end at is /dev/null, and not if it has to survive.
  claim every start: Start {
    walk = meaning.landing(kiosk, need, start)
    if result.is_empty() and need.kind != :read and walk.end == :found(:special) {
      walk.place == model.dev_null() and kiosk.has_null_device and need.kind != :survive
    }
  }

  // Nor does it pass in /dev, except at the null device or in scratch space at /dev/shm.
  claim every start: Start {
    place = meaning.landing(kiosk, need, start).place
    if result.is_empty() and need.kind != :read and model.is_within(place, ["dev"]) {
      model.is_null_device(kiosk, place)
        or (model.is_within(place, ["dev", "shm"]) and model.storage(kiosk, place) == :scratch)
    }
  }

  findings = check_at(kiosk, need, :first) + check_at(kiosk, need, :restart)
  if findings.is_empty() and need.kind == :survive {
    before = route_of(kiosk, need, :first).place
    route = route_of(kiosk, need, :restart)
    if route.place != before {
      return [Finding { start: :restart, route, fault: :moved(before) }]
    }
  }

  if findings.is_empty() and need.kind == :erase and need.makes_folders {
    return check_made(kiosk, need, :first) + check_made(kiosk, need, :restart)
  }

  findings
}

// Says where each kind of need may end, as `meaning.suits` does, but with one line for each kind
// and about the code's own route. It's a second opinion: `check` is proved against both, so a slip
// in either fails the proof. So neither should be written in terms of the other.
spec fn meets(kiosk: Kiosk, kind: Kind, start: Start, route: Route) -> Bool {
  can_write = route.end is :vacant | :found(:file) | :found(:folder)
    and not model.is_among_devices(kiosk, route.place)
  is_discarded = route.end == :found(:special) and model.is_null_device(kiosk, route.place)
  is_wiped = route.end == :found(:file) and model.is_wiped_file(kiosk, route.place)
  storage = kiosk.storage_at(route.place)
  match kind {
    :survive => can_write and storage == :persistent
    :erase => (can_write and storage == :scratch) or is_discarded
    :write => (can_write and storage != :system) or is_discarded
    :read => route.end is :found(_) and not (start == :restart and is_wiped)
  }
}

pub fn route_of(kiosk: Kiosk, need: Need, start: Start) -> Route {
  claim model.agrees(result, meaning.landing(kiosk, need, start))
  claim if not need.makes_folders and result.end is :found(entry) {
    model.entry(kiosk, start, result.place) == entry
  }

  routes.follow(kiosk, start, need.path, need.makes_folders)
}

fn check_at(kiosk: Kiosk, need: Need, start: Start) -> List<Finding> {
  claim result.is_empty() == meaning.ends_well(kiosk, need, start)

  route = route_of(kiosk, need, start)
  if fault_of(kiosk, need.kind, start, route) is some(fault) {
    return [Finding { start, route, fault }]
  }

  if route.end != :found(:folder) { return [] }
  if not need.path.ends_with("/") { return [Finding { start, route, fault: :is_folder }] }

  check_contents(kiosk, need.kind, start, route.place)
}

// A parent step or a link can take a path out of a folder that it has just made.
fn check_made(kiosk: Kiosk, need: Need, start: Start) -> List<Finding> {
  proved require need.kind == :erase
  claim result.is_empty() == not meaning.leaves_a_folder(kiosk, need, start)

  route = route_of(kiosk, need, start)
  if route.made.all(folder => kiosk.storage_at(folder) != :persistent) { return [] }

  [Finding { start, route, fault: :folder_kept }]
}

// A folder's need holds for all that can be reached by going down from it, since a link or an
// attachment point inside it can take a write to another area.
fn check_contents(kiosk: Kiosk, kind: Kind, start: Start, top: Place) -> List<Finding> {
  proved require meaning.place_suits(kiosk, kind, top)
  claim result.is_empty() == meaning.holds_throughout(kiosk, kind, start, top)
  claim terminates

  var findings = List<Finding>(), pending: List<Place> = [top], seen = Set.of(pending)
  spec var reached: List<List<Name>> = [top]
  proof top_is_inside(kiosk, start, top)
  while pending.pop() is some(folder) {
    decreases (unopened_count(model.listings(kiosk), reached, pending), pending.size)
    invariant reached == seen.keys()
    invariant is_on_course(kiosk, kind, start, top, reached, pending, findings.is_empty())

    proof opening_counts(model.listings(kiosk), reached, pending, folder)
    if kind == :read and start == :restart { findings.append(losses_in(kiosk, folder)) }

    names = names_to_check(kiosk, kind, start, folder)
    spec unopened = unopened_count(model.listings(kiosk), reached, pending)
    for at, name in names {
      invariant reached == seen.keys()

      invariant unopened_count(model.listings(kiosk), reached, pending) <= unopened

      spec open = pending + [folder]

      invariant is_on_course(kiosk, kind, start, top, reached, open, findings.is_empty())
      invariant if findings.is_empty() {
        every done in names[..at] { is_cleared(kiosk, kind, start, reached, folder, done) }
      }

      route = routes.follow_from(kiosk, start, folder, name)
      if fault_of(kiosk, kind, start, route) is some(fault) {
        proof fault_is_real(kiosk, kind, start, top, folder, name)
        findings.push(Finding { start, route, fault, via: (copy folder) + [name] })
      } else if route.end == :found(:folder) and not seen.has(route.place) {
        proof subfolder_is_inside(kiosk, start, top, folder, name, route.place)
        proof reaching_counts(model.listings(kiosk), reached, pending, route.place)
        spec reached = reached + [route.place]
        seen.add(route.place)
        pending.push(route.place)
      }
    }

    // Every entry has been through the loop. Saying so keeps the proof quick.
    proof folder_is_done(kiosk, kind, start, top, reached, pending, folder, findings.is_empty())
  }

  proof if findings.is_empty() { nothing_is_missed(kiosk, kind, start, top, reached) }
  findings
}

// Leaves out files, since a file can be written if its folder can, and `losses_in` finds those that
// can't be read. The exception is a file at /dev, where no write passes though one to the root may.
fn names_to_check(kiosk: Kiosk, kind: Kind, start: Start, folder: Place) -> List<Text> {
  claim result.is_empty() or model.listings(kiosk).has(folder)
  claim every name: Name {
    result.has(name) == match model.entry(kiosk, start, folder + [name]) {
      none => false
      some(:file) => kind != :read and folder.is_empty() and name == "dev"
      some(_) => true
    }
  }

  if kind == :read or not folder.is_empty() {
    return kiosk.names_in(folder, start, skips_files: true)
  }

  names = kiosk.names_in(folder, start)
  names.filter(name => name == "dev" or kiosk.entry_at([name], start) != :file)
}

// Returns a finding for each entry that a restart wipes from a folder, but none for its contents.
fn losses_in(kiosk: Kiosk, folder: Place) -> List<Finding> {
  claim result.is_empty() == every name: Name { not is_lost(kiosk, folder, name) }

  if kiosk.storage_at(folder) != :scratch { return [] }
  var findings = List<Finding>()
  names = kiosk.names_in(folder, :first)
  for at, name in names {
    invariant findings.is_empty() == every done in names[..at] { not is_lost(kiosk, folder, done) }

    via = (copy folder) + [name]
    fault: Fault = match kiosk.entry_at(via, :restart) {
      none => :missing
      some(:file) if kiosk.is_wiped_file(via) => :new_file
      some(_) => continue  // It's made again, or was never staged.
    }

    route = routes.follow_from(kiosk, :restart, folder, name)
    findings.push(Finding { start: :restart, route, fault, via })
  }

  findings
}

spec fn is_lost(kiosk: Kiosk, folder: [Name], name: Name) -> Bool {
  match model.entry(kiosk, :restart, folder + [name]) {
    none => model.entry(kiosk, :first, folder + [name]) is not none
    some(entry) => entry == :file and model.is_wiped_file(kiosk, folder + [name])
  }
}

fn fault_of(kiosk: Kiosk, kind: Kind, start: Start, route: Route) -> Fault? {
  claim if route.end is not :found(:link(_)) {
    (result is none) == meets(kiosk, kind, start, route)
  }

  // Passenger data that lands in persistent storage is reported as just that.
  claim if kind == :erase and route.end is :vacant | :found(:file) | :found(:folder) {
    (result == :kept) == (kiosk.storage_at(route.place) == :persistent)
  }

  match route.end {
    :blocked(obstacle) => :blocked(obstacle)
    :vacant if kind == :read => :missing
    :found(:file) if kind == :read and start == :restart and kiosk.is_wiped_file(route.place) =>
      :new_file
    :found(:special) if kiosk.is_null_device(route.place) => {
      if kind == :survive { :discarded } else { none }
    }
    :found(:special) if kind != :read => :special
    :vacant | :found(_) =>
      place_fault(kind, kiosk.storage_at(route.place), kiosk.is_among_devices(route.place))
  }
}

table place_fault(kind: Kind, storage: Storage, is_among_devices: Bool) -> Fault? {
  :read    | _           | _     => none
  _        | :system     | _     => :read_only
  :survive | :scratch    | _     => :wiped
  :erase   | :persistent | _     => :kept
  _        | _           | true  => :among_devices
  _        | _           | false => none
}
