// Words the survey's results for an engineer.
import system
import ./assembly { Hidden, Unattached }
import ./findings { Fault, Finding }
import ./kiosk { Kiosk, Start }
import ./needs { Need }
import ./routes { Hop, Route }
import ./startup { FailedStep }
import ./tree { path_of }
import ./verdicts

// Returns one line for a need that's met, and each failing route for one that isn't.
pub fn of_need(kiosk: Kiosk, need: Need, findings: [Finding]) -> Text {
  claim result.starts_with(if findings.is_empty() { "ok " } else { "FAIL " })

  stated = "{need.kind.name} {shown(need.path)}"
  if findings.is_empty() {
    return "ok    {stated} -> {located(kiosk, verdicts.route_of(kiosk, need, :restart).place)}\n"
  }

  "FAIL  {stated}\n{of_findings(kiosk, findings)}"
}

pub fn of_failed_step(kiosk: Kiosk, failure: FailedStep) -> Text {
  step = failure.step
  stated = match step.action {
    :folder => "folder {step.path}"
    :file => "file {step.path}"
    :link(target) => "link {step.path} {target}"
    :copy_of(source) => "copy {step.path} {source}"
  }

  "FAIL  {shown(step.origin)}: {shown(stated)}\n"
    + of_findings(kiosk, failure.findings)
    + "\nThe kiosk can't start as planned, so no needs were checked.\n"
}

// A route that fails in the same way at both starts is shown once.
fn of_findings(kiosk: Kiosk, findings: [Finding]) -> Text {
  var starts_by_failure = Map<Text, List<Start>>()
  for finding in findings {
    starts_by_failure.get_or_insert(of_finding(kiosk, finding), []).push(finding.start)
  }

  var text = ""
  for failure, starts in starts_by_failure {
    when = match starts {
      [:first] => "at the first start"
      [:restart] => "after a restart"
      else => "at every start"
    }

    text.add("      {when}{failure}")
  }

  text
}

fn of_finding(kiosk: Kiosk, finding: Finding) -> Text {
  via = if finding.via is some(place) { ", through {shown(path_of(place))}" } else { "" }
  "{via}: {reason(finding.fault)}\n{of_route(kiosk, finding.start, finding.route)}"
}

fn reason(fault: Fault) -> Text {
  match fault {
    :blocked(obstacle) => obstacle.description
    :missing => "there's nothing to read"
    :new_file => "what was staged here is wiped, and a step only makes a new file"
    :is_folder => "this is a folder, not a file (a path for a folder ends in /)"
    :special => "this is a device, a pipe or a socket, so a write could go anywhere"
    :among_devices => "Linux keeps its devices here, so a write could go anywhere"
    :read_only => "the write fails, because the area is read-only"
    :wiped => "what's written vanishes at restart"
    :discarded => "what's written is thrown away, and has to survive"
    :kept => "what's written is kept, and has to be erased"
    :folder_kept => "a folder that's made on the way is kept, and has to be erased"
    :moved(from) => "the path no longer leads to what was written at {shown(path_of(from))}"
    :occupied => "something else is already here"
    :uncopyable => "only a folder that's wholly in one read-only area can be copied"
  }
}

pub fn of_unattached(kiosk: Kiosk, failure: Unattached) -> Text {
  problem = match failure.refusal {
    :covers(point) => "it would cover the area that's already at {shown(path_of(point))}"
    :no_folder => match failure.route.end {
      :blocked(obstacle) => "after a restart: {obstacle.description}"
      :vacant | :found(_) => "after a restart: there's no folder to attach it to"
    }
  }

  "FAIL  attach {shown(failure.staged_at)} at {shown(failure.point)}\n      {problem}\n"
    + of_route(kiosk, :restart, failure.route)
    + "\nThe kiosk can't be assembled, so no needs were checked.\n"
}

fn of_route(kiosk: Kiosk, start: Start, route: Route) -> Text {
  // A loop goes round until the limit, so each of its links is shown just once.
  hops = if route.end == :blocked(:too_many_links) { Set.of(route.hops).keys() } else { route.hops }
  links = hops.map(hop => of_hop(kiosk, start, hop))
  folders = route.made.map(folder => "        makes {located(kiosk, folder)}\n")
  (links + folders).join("") + "        ends at {located(kiosk, route.place)}\n"
}

fn of_hop(kiosk: Kiosk, start: Start, hop: Hop) -> Text {
  var about = Text(kiosk.storage_at(hop.link).name)
  if kiosk.origin_of_link(hop.link, start) is some(origin) {
    about.add(", made by {shown(origin)}")
  }

  "        link {shown(path_of(hop.link))} ({about}) -> {shown(hop.target)}\n"
}

// Groups the entries by the attachment point that hides them, and names each as it's staged.
pub fn of_hidden(kiosk: Kiosk, hidden: [Hidden]) -> Text {
  var text = ""
  for group in hidden.sorted_by(it => (it.cover, it.below[..])).chunks_by(it => it.cover) {
    text.add("\nHidden beneath {shown(path_of(kiosk.attachments[group[0].cover].point))}:\n")
    for item in group {
      top = kiosk.attachments[item.staged_in].area.staged_at.trim_suffix("/")
      ending = match item.entry {
        :folder => "/"
        :link(target) => " -> {target}"
        :file | :special => ""
      }

      text.add("  {shown("{top}{path_of(item.below)}{ending}")}\n")
    }
  }

  text
}

pub fn summary(need_count: Int, failed_count: Int, hidden_count: Int) -> Text {
  hidden = hidden_count.with_noun("hidden entry", "hidden entries")
  "\n{need_count.with_noun("need", "needs")}, {failed_count.with_commas()} failed, {hidden}\n"
}

fn located(kiosk: Kiosk, place: [Text]) -> Text {
  about = if kiosk.is_null_device(place) { "null device" } else { kiosk.storage_at(place).name }
  "{shown(path_of(place))} ({about})"
}

// A staged name may hold any bytes. Escapes those that could forge a line or steer a terminal.
fn shown(name: Str) -> Text {
  var text = ""
  for char in name.chars {
    if char == '\\' {
      text.add("\\\\")
    } else if char.is_unsafe_to_print() {
      for byte in system.raw_name_bytes("{char}") { text.add("\\x{Int(byte).hex(2)}") }
    } else {
      text.push_char(char)
    }
  }

  text
}

expect shown("é\n\\" + system.decode_file_name([0xff])) == `é\x0a\\\xff`
