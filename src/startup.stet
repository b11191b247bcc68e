// Runs the startup steps on the imagined kiosk, both at the first start and after a restart.
import ./kiosk { Kiosk, Start }
import ./routes { Route }
import ./steps { Step }
import ./tree { Entry, Place }
import ./verdicts { Fault, Finding }

// There's a finding for each start at which the step fails.
pub data FailedStep { step: Step, findings: List<Finding> }

// What a step needs at one start: the folders that its route makes, and then each of `items`.
data Plan { route: Route, items: List<Item> }

// `below` leads down to the entry from where the step's path ends.
data Item { below: Place, entry: Entry }

// Stops at the first step that fails at either start.
pub fn run(edit kiosk: Kiosk, stated: [Step]) {
  for step in stated { run_step(edit kiosk, step) }
}

fn run_step(edit kiosk: Kiosk, step: Step) {
  var findings = List<Finding>()
  _ = plan(kiosk, step, :first) catch finding { findings.push(finding) }
  planned = plan(kiosk, step, :restart) catch finding {
    fail FailedStep { step, findings: findings + [finding] }
  }

  if not findings.is_empty() { fail FailedStep { step, findings } }

  // The first start needs the same things at the same places, but may have some of them staged.
  for folder in planned.route.made { kiosk.make(folder, :folder, step.origin) }
  for item in planned.items {
    kiosk.make((copy planned.route.place) + item.below, item.entry, step.origin)
  }
}

fn plan(kiosk: Kiosk, step: Step, start: Start) -> Plan {
  items = items_of(step)
  route = route_of(kiosk, step, start)
  if route.end is :blocked(obstacle) { fail Finding { start, route, fault: :blocked(obstacle) } }

  for item in items {
    place = (copy route.place) + item.below
    if fault_of(kiosk, start, route, place, item.entry) is some(fault) {
      fail Finding { start, route: Route { ..route, place }, fault }
    }
  }

  Plan { route, items }
}

fn items_of(step: Step) -> List<Item> {
  match step.action {
    :folder => []
    :file => [Item { below: [], entry: :file }]
    :link(target) => [Item { below: [], entry: :link(target) }]
  }
}

fn route_of(kiosk: Kiosk, step: Step, start: Start) -> Route {
  match step.action {
    // A final slash has the last name made too. It takes the place of the first, which `follow`
    // doesn't need, so that it doesn't count toward the limit on a path's length.
    :folder => routes.follow(kiosk, start, "{step.path.trim_prefix("/")}/", true, :lasting)
    :file => routes.follow(kiosk, start, step.path, true, :lasting)
    :link(_) => routes.follow(kiosk, start, step.path, true, :lasting_but_last)
  }
}

// Says why an entry can't be had at a place, once the route has made its folders.
fn fault_of(kiosk: Kiosk, start: Start, route: Route, place: Place, entry: Entry) -> Fault? {
  present: Entry? = if route.made.has(place) { :folder } else { kiosk.entry_at(place, start) }
  if present == entry { return none }
  if present is not none { return :occupied }
  if kiosk.storage_at(place) == :system { return :read_only }

  none
}
