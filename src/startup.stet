// Runs the startup steps on the imagined kiosk, both at the first start and after a restart.
import ./kiosk { Kiosk, Start }
import ./routes { Route }
import ./steps { Step }
import ./tree { Entry, Place }
import ./verdicts { Fault, Finding }

// There's a finding for each start at which the step fails.
pub data FailedStep { step: Step, findings: List<Finding> }

// What a step needs at one start: the folders that its route makes, and then each of `items`.
data Plan { route: Route, items: List<Item> }

// `below` leads down to the entry from where the step's path ends.
data Item { below: Place, entry: Entry }

// Stops at the first step that fails at either start.
pub fn run(edit kiosk: Kiosk, stated: [Step]) {
  for step in stated { run_step(edit kiosk, step) }
}

fn run_step(edit kiosk: Kiosk, step: Step) {
  var findings = List<Finding>()
  _ = plan(kiosk, step, :first) catch finding { findings.push(finding) }
  planned = plan(kiosk, step, :restart) catch finding {
    fail FailedStep { step, findings: findings + [finding] }
  }

  if not findings.is_empty() { fail FailedStep { step, findings } }

  // The first start needs the same things at the same places, but may have some of them staged.
  for folder in planned.route.made { kiosk.make(folder, :folder, step.origin) }
  for item in planned.items {
    kiosk.make((copy planned.route.place) + item.below, item.entry, step.origin)
  }
}

fn plan(kiosk: Kiosk, step: Step, start: Start) -> Plan {
  items = items_of(kiosk, step, start)
  route = route_of(kiosk, step, start)
  if route.end is :blocked(obstacle) { fail Finding { start, route, fault: :blocked(obstacle) } }

  for item in items {
    place = (copy route.place) + item.below
    if fault_of(kiosk, start, route, place, item.entry) is some(fault) {
      fail Finding { start, route: Route { ..route, place }, fault }
    }
  }

  Plan { route, items }
}

fn items_of(kiosk: Kiosk, step: Step, start: Start) -> List<Item> {
  match step.action {
    :folder => []
    :file => [Item { below: [], entry: :file }]
    :link(target) => [Item { below: [], entry: :link(target) }]
    :copy_of(source) => {
      var items = List<Item>()
      add_contents(edit items, kiosk, folder_to_copy(kiosk, source, start), [])
      items
    }
  }
}

fn folder_to_copy(kiosk: Kiosk, source: Str, start: Start) -> Place {
  route = routes.follow(kiosk, start, source, following: :lasting)
  if route.end == :blocked(:wiped_link) {
    fail Finding { start, route, fault: :blocked(:wiped_link) }
  }

  if route.end != :found(:folder) or not is_wholly_read_only(kiosk, route.place) {
    fail Finding { start, route, fault: :uncopyable }
  }

  route.place
}

fn is_wholly_read_only(kiosk: Kiosk, folder: Place) -> Bool {
  kiosk.storage_at(folder) == :system
    and not kiosk.attachments.any(
      it => it.point.size > folder.size and it.point.starts_with(folder)
    )
}

// Adds all that's in the folder at `above` under `top`, in name order, with each folder's contents
// just after it. `top` is read-only, so it has the same at either start.
fn add_contents(edit items: List<Item>, kiosk: Kiosk, top: Place, above: Place) {
  for name in kiosk.names_in((copy top) + above, :restart) {
    below = (copy above) + [name]
    entry = kiosk.entry_at((copy top) + below, :restart) else panic("a listed name has an entry")
    items.push(Item { below, entry })
    if entry == :folder { add_contents(edit items, kiosk, top, below) }
  }
}

fn route_of(kiosk: Kiosk, step: Step, start: Start) -> Route {
  match step.action {
    // A final slash has the last name made too. It takes the place of the first, which `follow`
    // doesn't need, so that it doesn't count toward the limit on a path's length.
    :folder | :copy_of(_) =>
      routes.follow(kiosk, start, "{step.path.trim_prefix("/")}/", true, :lasting)
    :file => routes.follow(kiosk, start, step.path, true, :lasting)
    :link(_) => routes.follow(kiosk, start, step.path, true, :lasting_but_last)
  }
}

// Says why an entry can't be had at a place, once the route has made its folders.
fn fault_of(kiosk: Kiosk, start: Start, route: Route, place: Place, entry: Entry) -> Fault? {
  present: Entry? = if route.made.has(place) { :folder } else { kiosk.entry_at(place, start) }
  if present == entry { return none }
  if present is not none { return :occupied }
  if kiosk.storage_at(place) != :system { return none }

  if entry == :folder { :blocked(:read_only) } else { :read_only }
}
