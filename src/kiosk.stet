// The imagined machine: which area holds each place, and what's there at each start.
import system
import ./model
import ./tree { Entry, Place, Tree }

// The system is read-only, and scratch space is wiped at each restart.
pub type Storage = system | persistent | scratch

// At the first start, everything that was staged is there. After a restart, scratch space has only
// what the startup steps make, and any null device.
pub type Start = first | restart

// `staged_at` names the area's folder on the build computer, and is only for reports.
pub data Area { storage: Storage, staged_at: Text, tree: Tree }
pub data Attachment { point: Place, area: Area }

fn Area.is_wiped(self, start: Start) -> Bool { start == :restart and @storage == :scratch }

// Returns what's left of the staged entry at a place below the area's top folder.
fn Area.entry_at(self, below: [Text], start: Start) -> Entry? {
  if @is_wiped(start) { none } else { @tree.entry_at(below) }
}

const dev: Place = ["dev"]
const dev_null: Place = ["dev", "null"]
const dev_shm: Place = ["dev", "shm"]

// The attachments are in the order in which they're made. `made` has what the startup steps make,
// and any null device, by its place in the kiosk, and is the same for every start. It's kept apart
// from what's staged, since a restart doesn't wipe it and no area hides it. `link_origins` names
// the step that made each link, and is only for reports.
pub type Kiosk {
  pub readonly attachments: List<Attachment>,
  pub readonly made: Tree = Tree {},
  pub readonly has_null_device: Bool = false,
  link_origins: Map<Place, Text> = Map(),
}
  claim @attachments.size > 0 and @attachments[0].point.is_empty()

  // Each later area is attached at a folder that's there at every start.
  claim every at in 1..@attachments.size { model.is_listed_folder(self, @attachments[at].point) }

  claim if @has_null_device { model.staged(@made, ["dev"], "null") == :special }

pub fn Kiosk.new(take root: Area) -> Kiosk {
  Kiosk { attachments: [Attachment { point: [], area: root }] }
}

pub fn Kiosk.attach(edit self, take point: Place, take area: Area) {
  proved require model.entry(self, :restart, point) == :folder
  proved require every earlier in @attachments { not model.is_within(earlier.point, point) }
  claim identical(@attachments, old @attachments + [Attachment { point, area }])

  @attachments.push(Attachment { point, area })
}

// Linux provides this device once the areas are attached, even in a read-only one. It's an entry
// like any other device's, so a copy of it is just a device.
pub fn Kiosk.provide_null_device(edit self) {
  proved require not @has_null_device
  claim @has_null_device
    == (model.entry(old self, :restart, ["dev"]) == :folder
      and model.entry(old self, :first, model.dev_null()) is none | some(:special))

  // Nothing else changes, so the same files are hidden.
  claim identical(@attachments, old @attachments)
  claim every start: Start {
    every other: model.Spot {
      had = model.entry(old self, start, other.place)
      model.entry(self, start, other.place)
        == if model.is_null_device(self, other.place) { :special } else { had }
    }
  }

  if @entry_at(dev, :restart) != :folder { return }
  if @entry_at(dev_null, :first) is not none | some(:special) { return }

  @made.add(dev, "null", :special)
  @has_null_device = true
}

pub fn Kiosk.is_null_device(self, place: [Text]) -> Bool {
  claim result == model.is_null_device(self, place)
  claim if result {
    every start: Start { model.entry(self, start, place) == :special }
  }

  @has_null_device and place == dev_null
}

// Linux puts its devices in /dev as it runs, so what's staged doesn't say what a name there is. But
// scratch space at /dev/shm is for ordinary files.
pub fn Kiosk.is_among_devices(self, place: [Text]) -> Bool {
  claim result == model.is_among_devices(self, place)

  place.starts_with(dev) and not (place.starts_with(dev_shm) and @storage_at(place) == :scratch)
}

// Makes an entry at every start that lacks it.
pub fn Kiosk.make(edit self, place: [Text], entry: Entry, origin: Str) {
  // Nothing is ever made in a read-only area, or over something else.
  proved require every start: Start { model.can_have(self, start, place, entry) }

  claim identical(@attachments, old @attachments) and @has_null_device == old @has_null_device
  claim every start: Start {
    every other: model.Spot {
      model.entry(self, start, other.place)
        == if other.place == place { entry } else { model.entry(old self, start, other.place) }
    }
  }

  if @entry_at(place, :restart) is not none { return }

  last = place.size - 1
  @made.add(copy place[..last], place[last], entry)
  if entry is :link(_) { @link_origins.put(copy place, origin) }
}

// Names the step that made a link. At a start where it's staged already, the step left it alone.
pub fn Kiosk.origin_of_link(self, link: [Text], start: Start) -> Str? {
  origin = try @link_origins.get(link)
  holder = @attachments[@holder_of(link)]
  if holder.area.entry_at(link[holder.point.size..], start) is none { origin } else { none }
}

// Returns the position of the attachment that holds a place: the last one made at or above it.
pub fn Kiosk.holder_of(self, place: [Text]) -> Size {
  claim result == model.holder(self, place)
  claim result < @attachments.size and place.starts_with(@attachments[result].point)
  claim every later in result + 1..@attachments.size {
    not place.starts_with(@attachments[later].point)
  }

  @attachments.find_last_where(attachment => place.starts_with(attachment.point))
    else panic("the first attachment is above every place")
}

pub fn Kiosk.storage_at(self, place: [Text]) -> Storage {
  claim result == model.storage(self, place)

  @attachments[@holder_of(place)].area.storage
}

pub fn Kiosk.is_attachment_point(self, place: [Text]) -> Bool {
  @attachments.any(attachment => attachment.point == place)
}

// A file is staged here in scratch space, so any that's here after a restart is a new one.
pub fn Kiosk.is_wiped_file(self, place: [Text]) -> Bool {
  claim result == model.is_wiped_file(self, place)

  holder = @attachments[@holder_of(place)]
  holder.area.storage == :scratch and holder.area.tree.entry_at(place[holder.point.size..]) == :file
}

// Returns what the running kiosk has at a place. Follows no link.
pub fn Kiosk.entry_at(self, place: [Text], start: Start) -> Entry? {
  claim result == model.entry(self, start, place)

  // Only what's made or the area that holds the place can supply it, so nothing beneath an
  // attachment point shows.
  claim if result is not none and result != @made.entry_at(place) {
    top = @attachments[@holder_of(place)]
    result == top.area.tree.entry_at(place[top.point.size..])
  }

  // After a restart, scratch space has nothing but its own top folder and what's made.
  claim if start == :restart and @storage_at(place) == :scratch and result is some(entry) {
    (entry == :folder and @is_attachment_point(place)) or entry == @made.entry_at(place)
  }

  holder = @attachments[@holder_of(place)]
  below = place[holder.point.size..]
  if below.is_empty() { return :folder }
  if @made.entry_at(place) is some(entry) { return entry }

  holder.area.entry_at(below, start)
}

// Returns the names that the running kiosk has in a folder, in the order of their bytes.
pub fn Kiosk.names_in(self, folder: [Text], start: Start, skips_files: Bool = false) -> List<Text> {
  // After a restart, a folder in scratch space is empty unless something is made in it.
  claim if start == :restart and model.storage(self, folder) == :scratch {
    result.is_empty() or @made.folders.has(folder)
  }

  claim result.is_empty() or model.listings(self).has(folder)

  // It lists just what a lookup finds, including attachment points.
  claim every name: model.Name {
    entry = model.entry(self, start, folder + [name])
    result.has(name) == (entry is not none and not (skips_files and entry == :file))
  } by {
    model.listed_is_entry(self, start, folder, name)
  }

  var names = List<Text>()
  holder = @attachments[@holder_of(folder)]
  if not holder.area.is_wiped(start)
      and holder.area.tree.folders.get(folder[holder.point.size..]) is some(staged) {
    names = names_of(staged, skips_files)
  }

  prove every name: model.Name {
    entry = model.staged(holder.area.tree, folder[holder.point.size..], name)
    names.has(name)
      == (not holder.area.is_wiped(start)
        and entry is not none
        and not (skips_files and entry == :file))
  }

  // Staged names are in order already.
  made = @made.folders.get(folder) else return names
  merged(names.filter(name => not made.has(name)), names_of(made, skips_files))
}

fn merged(staged: List<Text>, made: List<Text>) -> List<Text> {
  claim every name: model.Name { result.has(name) == (staged.has(name) or made.has(name)) }

  (staged + made).sorted_by(name => system.raw_name_bytes(name))
}

fn names_of(entries: Map<Text, Entry>, skips_files: Bool) -> List<Text> {
  claim every name: model.Name {
    entry = model.named(entries, name)
    result.has(name) == (entry is not none and not (skips_files and entry == :file))
  }

  entries.filter_map((name, entry) => if skips_files and entry == :file { none } else { copy name })
}
