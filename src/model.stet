// What the running kiosk would do, in the terms that the claims use. None of this is built, and it
// calls none of the code that it judges, so that one slip can't change both.
import ./kiosk { Kiosk, Start, Storage }
import ./tree { Entry, Tree }

pub spec fn is_within(place: [Text], point: [Text]) -> Bool {
  point.size <= place.size and place[..point.size] == point
}

// The position of the last area that was attached at or above a place.
pub spec fn holder(kiosk: Kiosk, place: [Text]) -> Int {
  claim 0 <= result < kiosk.attachments.size and is_within(place, kiosk.attachments[result].point)
  claim every later in result + 1..kiosk.attachments.size {
    not is_within(place, kiosk.attachments[later].point)
  }

  kiosk.attachments.find_last_where(attachment => is_within(place, attachment.point)) else 0
}

pub spec fn storage(kiosk: Kiosk, place: [Text]) -> Storage {
  kiosk.attachments[holder(kiosk, place)].area.storage
}

// What's at a place, without following a link. An attachment point shows its area's top folder.
pub spec fn entry(kiosk: Kiosk, start: Start, place: [Text]) -> Entry? {
  attachment = kiosk.attachments[holder(kiosk, place)]
  if place.size == attachment.point.size { return :folder }
  if start == :restart and attachment.area.storage == :scratch { return none }

  staged(attachment.area.tree, place[attachment.point.size..place.size - 1], place[place.size - 1])
}

pub spec fn staged(tree: Tree, folder: [Text], name: Text) -> Entry? {
  entries = try tree.folders.get(folder)
  try entries.get(name)
}
