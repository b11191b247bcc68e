// What the running kiosk would do, in the terms that the claims use. None of this is built, and it
// calls none of the code that it judges, so that one slip can't change both.
import system
import ./kiosk { Kiosk, Start, Storage }
import ./routes { End, Following, Route }
import ./tree { Entry, Tree }

// A proof takes a text as its bytes.
pub type Name = List<u8>

// Any place at all, even one with more names than a List could hold.
pub spec data Spot { place: List<Name> }

pub spec fn is_within(place: [Name], point: [Name]) -> Bool {
  point.size <= place.size and place[..point.size] == point
}

// The position of the last area that was attached at or above a place.
pub spec fn holder(kiosk: Kiosk, place: [Name]) -> Int {
  claim 0 <= result < kiosk.attachments.size and is_within(place, kiosk.attachments[result].point)
  claim every later in result + 1..kiosk.attachments.size {
    not is_within(place, kiosk.attachments[later].point)
  }

  kiosk.attachments.find_last_where(attachment => is_within(place, attachment.point)) else 0
}

pub spec fn storage(kiosk: Kiosk, place: [Name]) -> Storage {
  kiosk.attachments[holder(kiosk, place)].area.storage
}

// What's at a place, without following a link. An attachment point shows its area's top folder.
pub spec fn entry(kiosk: Kiosk, start: Start, place: [Name]) -> Entry? {
  attachment = kiosk.attachments[holder(kiosk, place)]
  if place.size == attachment.point.size { return :folder }
  if staged(kiosk.made, place[..place.size - 1], place[place.size - 1]) is some(made) {
    return made
  }

  if start == :restart and attachment.area.storage == :scratch { return none }

  staged(attachment.area.tree, place[attachment.point.size..place.size - 1], place[place.size - 1])
}

pub spec fn dev_null() -> List<Name> { ["dev", "null"] }

pub spec fn is_null_device(kiosk: Kiosk, place: [Name]) -> Bool {
  kiosk.has_null_device and place == dev_null()
}

// Linux may provide a device of its own here, whatever is staged.
pub spec fn is_among_devices(kiosk: Kiosk, place: [Name]) -> Bool {
  is_within(place, ["dev"])
    and not (is_within(place, ["dev", "shm"]) and storage(kiosk, place) == :scratch)
}

// A step made what's at this place, or it's the null device.
pub spec fn is_made(kiosk: Kiosk, place: [Name]) -> Bool {
  place.size > 0 and staged(kiosk.made, place[..place.size - 1], place[place.size - 1]) is not none
}

// A file is staged at this place in scratch space, so a restart wipes what it holds.
pub spec fn is_wiped_file(kiosk: Kiosk, place: [Name]) -> Bool {
  attachment = kiosk.attachments[holder(kiosk, place)]
  if attachment.area.storage != :scratch or place.size == attachment.point.size { return false }

  last = place.size - 1
  staged(attachment.area.tree, place[attachment.point.size..last], place[last]) == :file
}

// The entry is at this place already, or the place is free and can be written.
pub spec fn can_have(kiosk: Kiosk, start: Start, place: [Name], wanted: Entry) -> Bool {
  if entry(kiosk, start, place) is some(present) { return present == wanted }
  storage(kiosk, place) != :system
}

// What a folder's own area lists in it under a name, even if another area is attached there.
pub spec fn listed(kiosk: Kiosk, start: Start, folder: [Name], name: Name) -> Entry? {
  if staged(kiosk.made, folder, name) is some(made) { return made }

  attachment = kiosk.attachments[holder(kiosk, folder)]
  if start == :restart and attachment.area.storage == :scratch { return none }

  staged(attachment.area.tree, folder[attachment.point.size..], name)
}

pub spec fn is_listed_folder(kiosk: Kiosk, place: [Name]) -> Bool {
  place.size > 0
    and listed(kiosk, :restart, place[..place.size - 1], place[place.size - 1]) == :folder
}

pub proof fn listed_is_entry(kiosk: Kiosk, start: Start, folder: [Name], name: Name) {
  claim listed(kiosk, start, folder, name) == entry(kiosk, start, folder + [name])
  claim if entry(kiosk, start, folder + [name]) != :folder {
    holder(kiosk, folder + [name]) == holder(kiosk, folder)
  }
}

// Every folder in which some area lists entries, or the steps make some.
pub spec fn listings(kiosk: Kiosk) -> [List<Name>] {
  kiosk.attachments.flat_map(it => it.area.tree.folders.keys().map(folder => it.point + folder))
    + kiosk.made.folders.keys()
}

pub spec fn staged(tree: Tree, folder: [Name], name: Name) -> Entry? {
  entries = try tree.folders.entry_list().first_where(it => it.key == folder)
  named(entries.value, name)
}

pub spec fn named(entries: Map<Text, Entry>, name: Name) -> Entry? {
  (try entries.entry_list().first_where(it => it.key == name)).value
}

// How far a path has got. `names` are still to be followed, and the first `linked_count` of them
// came from links. `made` are the folders that it has made, in order.
pub spec data Walk {
  place: List<Name>,
  names: List<Name>,
  linked_count: Int = 0,
  link_count: Int = 0,
  made: List<List<Name>> = [],
  end: End = :found(:folder),
  following: Following = :every_link,
}

// Where a whole path of the application's leads.
pub spec fn landing(kiosk: Kiosk, start: Start, path: [u8], makes_folders: Bool) -> Walk {
  landing_by(kiosk, start, path, makes_folders, :every_link)
}

// The limits here and in `step` are Linux's own, and not the code's.
pub spec fn landing_by(
  kiosk: Kiosk,
  start: Start,
  path: [u8],
  makes_folders: Bool,
  following: Following,
) -> Walk {
  if size_on_disk(path) > 4095 {
    return Walk { place: [], names: [], end: :blocked(:path_too_long) }
  }

  finish(kiosk, start, makes_folders, Walk { place: [], names: path.parts('/'), following })
}

pub spec fn finish(kiosk: Kiosk, start: Start, makes_folders: Bool, walk: Walk) -> Walk {
  decreases (max(40 - walk.link_count, 0), walk.names.size)

  if walk.names.size == 0 { return walk }
  finish(kiosk, start, makes_folders, step(kiosk, start, makes_folders, walk))
}

// Follows the next name, as POSIX's "Pathname Resolution" says to.
pub spec fn step(kiosk: Kiosk, start: Start, makes_folders: Bool, walk: Walk) -> Walk {
  name = walk.names.first() else return walk
  here = Walk { ..walk, names: walk.names[1..], linked_count: max(walk.linked_count - 1, 0) }
  if name == "" or name == "." { return here }
  if name == ".." {
    return Walk { ..here, place: here.place[..max(here.place.size - 1, 0)] }
  }

  below = Walk { ..here, place: here.place + [name] }
  is_last = here.names.size == 0
  if size_on_disk(name) > 255 { return stopped(below, :blocked(:name_too_long)) }

  match entry(kiosk, start, below.place) {
    some(:folder) => below
    some(leaf) if is_last and walk.following == :lasting_but_last => stopped(below, :found(leaf))
    some(:link(_)) if walk.link_count >= 40 => stopped(below, :blocked(:too_many_links))
    some(:link(_))
      if walk.following != :every_link and entry(kiosk, :restart, below.place) is none =>
        stopped(below, :blocked(:wiped_link))
    some(:link(target)) => through_link(here, target)
    some(leaf) if is_last => stopped(below, :found(leaf))
    some(_) => stopped(below, :blocked(:not_folder))
    none if walk.made.has(below.place) => below
    none if is_last => stopped(below, :vacant)
    none if not makes_folders => stopped(below, :blocked(:missing_folder))
    none if walk.linked_count > 0 => stopped(below, :blocked(:missing_target))
    none if storage(kiosk, below.place) == :system => stopped(below, :blocked(:read_only))
    none => Walk { ..below, made: walk.made + [below.place] }
  }
}

// A link's target takes its place among the names. An absolute one starts again from the kiosk's
// root, and any other from the link's own folder.
pub spec fn through_link(walk: Walk, target: [u8]) -> Walk {
  Walk {
    ..walk,
    place: if target.starts_with("/") { [] } else { walk.place },
    names: target.parts('/') + walk.names,
    linked_count: target.parts('/').size + walk.linked_count,
    link_count: walk.link_count + 1,
  }
}

pub proof fn step_follows_link(
  kiosk: Kiosk,
  start: Start,
  makes_folders: Bool,
  walk: Walk,
  target: Text,
) {
  require walk.names.size > 0, walk.link_count < 40

  spec name = walk.names[0]

  require name != "", name != ".", name != "..", size_on_disk(name) <= 255
  require entry(kiosk, start, walk.place + [name]) == :link(target)
  require walk.following != :lasting_but_last or walk.names.size > 1
  require walk.following == :every_link or entry(kiosk, :restart, walk.place + [name]) is not none

  spec next = step(kiosk, start, makes_folders, walk)
  claim next.place == if target.starts_with("/") { [] } else { walk.place }
  claim next.names == target.parts('/') + walk.names[1..]
  claim next.linked_count == target.parts('/').size + max(walk.linked_count - 1, 0)
  claim next.link_count == walk.link_count + 1, next.made == walk.made, next.end == walk.end
  claim next.following == walk.following
}

pub spec fn stopped(walk: Walk, end: End) -> Walk {
  Walk { ..walk, names: [], linked_count: 0, end }
}

// A proof's texts can be any bytes, and of any size, but the code's can't.
pub spec fn size_on_disk(text: [u8]) -> Int {
  if text.size <= 1 << 48 and is_utf8(text) { system.raw_name_bytes(text).size } else { text.size }
}

// A route that the code found says just what the model does.
pub spec fn agrees(route: Route, expected: Walk) -> Bool {
  route.place == expected.place
    and route.end == expected.end
    and route.hops.size == expected.link_count
    and route.made == expected.made
}
