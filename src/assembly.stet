// Attaches areas as the kiosk does when it starts, and finds what they hide.
part proofs/hidden

import ./kiosk { Area, Kiosk }
import ./model { is_within }
import ./routes { Route }
import ./tree { Entry, Place }

// `covers` holds the point of an earlier area that would be out of reach.
pub type Refusal = no_folder | covers(Place)
pub data Unattached { point: Text, staged_at: Text, route: Route, refusal: Refusal }

// Attaches an area at the folder that `point` leads to. That has to work at every start, so it's
// resolved without what's staged in scratch space.
pub fn attach(edit kiosk: Kiosk, point: Str, take area: Area) {
  spec target = model.landing(old kiosk, :restart, point, false)
  claim succeeds == (target.end == :found(:folder) and not covers_an_area(old kiosk, target.place))
  claim if fails { identical(kiosk, old kiosk) }
  claim if succeeds {
    count = (old kiosk).attachments.size
    kiosk.attachments.size == count + 1
      and identical(kiosk.attachments[..count], (old kiosk).attachments)
      and kiosk.attachments[count].point == target.place
      and identical(kiosk.attachments[count].area, area)
  }

  route = routes.follow(kiosk, :restart, point)
  if refusal_of(kiosk, route) is some(refusal) {
    fail Unattached { point, staged_at: area.staged_at, route, refusal }
  }

  kiosk.attach(route.place, area)
}

spec fn covers_an_area(kiosk: Kiosk, place: [model.Name]) -> Bool {
  any earlier in kiosk.attachments { is_within(earlier.point, place) }
}

fn refusal_of(kiosk: Kiosk, route: Route) -> Refusal? {
  if route.end != :found(:folder) { return :no_folder }
  covered = try kiosk.attachments.first_where(earlier => earlier.point.starts_with(route.place))
  :covers(covered.point)
}

// `staged_in` and `cover` are positions among the kiosk's attachments. `below` is the entry's place
// in the area that it was staged in.
pub data Hidden { staged_in: Size, cover: Size, below: Place, entry: Entry }

// Lists all that's staged where another area is attached over it.
pub fn hidden_entries(kiosk: Kiosk) -> List<Hidden> {
  claim every staged_in, attachment in kiosk.attachments {
    every folder, entries in attachment.area.tree.folders {
      if is_covered(kiosk, staged_in, folder) {
        every name, _ in entries { lists(result, staged_in, folder, name) }
      }
    }
  }

  // Nothing else is listed.
  claim every item in result { is_hidden(kiosk, item) }

  var hidden = List<Hidden>()
  for staged_in in 0..kiosk.attachments.size { hidden.append(hidden_in(kiosk, staged_in)) }
  hidden
}

fn hidden_in(kiosk: Kiosk, staged_in: Size) -> List<Hidden> {
  require staged_in < kiosk.attachments.size
  claim lists_area(kiosk, result, staged_in)
  claim every item in result { is_hidden(kiosk, item) }

  attachment = kiosk.attachments[staged_in]
  var hidden = List<Hidden>()
  for folder, entries in attachment.area.tree.folders {
    cover = kiosk.holder_of((copy attachment.point) + folder)
    if cover == staged_in { continue }
    for name, entry in entries {
      item = Hidden { staged_in, cover, below: folder + [name], entry }
      proof covered_is_hidden(kiosk, item, folder, name)
      hidden.push(item)
    }
  }

  hidden
}

// A later area is attached at this folder of an earlier one, or above it.
spec fn is_covered(kiosk: Kiosk, staged_in: Int, folder: [Text]) -> Bool {
  staged_in >= 0 and any later in staged_in + 1..kiosk.attachments.size {
    is_within(kiosk.attachments[staged_in].point + folder, kiosk.attachments[later].point)
  }
}

// The entry is staged as the item says, and the later area that it names is what shows there.
spec fn is_hidden(kiosk: Kiosk, item: Hidden) -> Bool {
  opaque
  if item.staged_in >= kiosk.attachments.size { return false }
  name = item.below.last() else return false
  folder = item.below[..item.below.size - 1]
  attachment = kiosk.attachments[item.staged_in]
  model.staged(attachment.area.tree, folder, name) == item.entry
    and is_covered(kiosk, item.staged_in, folder)
    and item.cover == model.holder(kiosk, attachment.point + folder)
}

spec fn lists(hidden: [Hidden], staged_in: Int, folder: [Text], name: Text) -> Bool {
  any item in hidden {
    item.staged_in == staged_in and item.below == folder + [name]
  }
}
