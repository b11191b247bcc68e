// The imagined machine: which area holds each place, and what's there at each start.
import ./model
import ./tree { Entry, Place, Tree }

// The system is read-only, and scratch space is wiped at each restart.
pub type Storage = system | persistent | scratch

// At the first start, everything that was staged is there. After a restart, scratch space is empty.
pub type Start = first | restart

// `staged_at` names the area's folder on the build computer, and is only for reports.
pub data Area { storage: Storage, staged_at: Text, tree: Tree }
pub data Attachment { point: Place, area: Area }

fn Area.is_wiped(self, start: Start) -> Bool { start == :restart and @storage == :scratch }

// The attachments are in the order in which they're made.
pub type Kiosk { pub readonly attachments: List<Attachment> }
  claim @attachments.size > 0 and @attachments[0].point.is_empty()

  // Each later area is attached at a folder that's there at every start.
  claim every at in 1..@attachments.size { model.is_listed_folder(self, @attachments[at].point) }

pub fn Kiosk.new(take root: Area) -> Kiosk {
  Kiosk { attachments: [Attachment { point: [], area: root }] }
}

pub fn Kiosk.attach(edit self, take point: Place, take area: Area) {
  proved require model.entry(self, :restart, point) == :folder
  proved require every earlier in @attachments { not model.is_within(earlier.point, point) }
  claim identical(@attachments, old @attachments + [Attachment { point, area }])

  @attachments.push(Attachment { point, area })
}

// Returns the position of the attachment that holds a place: the last one made at or above it.
pub fn Kiosk.holder_of(self, place: [Text]) -> Size {
  claim result == model.holder(self, place)
  claim result < @attachments.size and place.starts_with(@attachments[result].point)
  claim every later in result + 1..@attachments.size {
    not place.starts_with(@attachments[later].point)
  }

  @attachments.find_last_where(attachment => place.starts_with(attachment.point))
    else panic("the first attachment is above every place")
}

pub fn Kiosk.storage_at(self, place: [Text]) -> Storage {
  claim result == model.storage(self, place)

  @attachments[@holder_of(place)].area.storage
}

pub fn Kiosk.is_attachment_point(self, place: [Text]) -> Bool {
  @attachments.any(attachment => attachment.point == place)
}

// Returns what the running kiosk has at a place. Follows no link.
pub fn Kiosk.entry_at(self, place: [Text], start: Start) -> Entry? {
  claim result == model.entry(self, start, place)

  // Only the area that holds the place can supply it, so nothing beneath an attachment point shows.
  claim if result is not none {
    top = @attachments[@holder_of(place)]
    result == top.area.tree.entry_at(place[top.point.size..])
  }

  // After a restart, scratch space has nothing but its own top folder.
  claim if start == :restart and @storage_at(place) == :scratch and result is some(entry) {
    entry == :folder and @is_attachment_point(place)
  }

  holder = @attachments[@holder_of(place)]
  below = place[holder.point.size..]
  if holder.area.is_wiped(start) and not below.is_empty() { return none }

  holder.area.tree.entry_at(below)
}

// Returns what the running kiosk has in a folder, or none if it has nothing.
pub fn Kiosk.entries_in(self, folder: [Text], start: Start) -> read Map<Text, Entry>? {
  // After a restart, no folder in scratch space has anything in it.
  claim if start == :restart and model.storage(self, folder) == :scratch { result is none }

  claim result is none or model.listings(self).has(folder)

  // It lists just what a lookup finds, including attachment points.
  claim every name: model.Name {
    listed = if result is some(entries) { model.named(entries, name) } else { none }
    listed == model.entry(self, start, folder + [name])
  } by {
    model.listed_is_entry(self, start, folder, name)
  }

  holder = @attachments[@holder_of(folder)]
  if holder.area.is_wiped(start) { return none }

  holder.area.tree.folders.get(folder[holder.point.size..])
}
