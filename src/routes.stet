// Resolves a path in the imagined kiosk, one name at a time, as Linux does (path_resolution(7)).
import system
import ./kiosk { Kiosk, Start, Storage }
import ./model { Walk }
import ./tree { Entry, Place }

// These are Linux's own limits: MAXSYMLINKS, NAME_MAX, and PATH_MAX less its closing zero.
pub const max_links = 40
const max_name_bytes = 255
pub const max_path_bytes = 4095

pub data Hop { link: Place, target: Text }

pub table Obstacle | description: Str {
  missing_folder   | "this folder isn't there"
  missing_target   | "a link leads to this missing folder, and mkdir doesn't make a link's target"
  read_only        | "this folder can't be made, because the area is read-only"
  not_folder       | "this isn't a folder"
  too_many_links   | "too many links, or a loop of them"
  name_too_long    | "this name is too long"
  path_too_long    | "the path is too long"
  wiped_link       | "this link isn't there after a restart"
}

// The application follows every link. A startup step is blocked by one that isn't there after a
// restart, and a step that makes a link doesn't follow one in its last name.
pub type Following = every_link | lasting | lasting_but_last

// `vacant` means that the last name isn't there but its folder is, so a write would create it.
pub type End = found(Entry) | vacant | blocked(Obstacle)

// `hops` are the links that were followed, and `made` the folders that were made on the way, both
// in order. `place` is where the route ended.
pub data Route { hops: List<Hop>, made: List<Place>, place: Place, end: End }

// Follows a path from the kiosk's root. With `makes_folders`, the folders that the path itself
// names are made if they're missing, as by `mkdir -p`.
pub fn follow(
  kiosk: Kiosk,
  start: Start,
  path: Str,
  makes_folders: Bool = false,
  following: Following = :every_link,
) -> Route uses nothing {
  claim model.agrees(result, model.landing_by(kiosk, start, path, makes_folders, following))

  // It makes folders only when it's asked to, never in a read-only area or over what's there.
  claim every folder in result.made { may_make(kiosk, start, makes_folders, folder) }

  // After a restart, all that it follows or finds in scratch space is made at every start.
  claim if start == :restart {
    every hop in result.hops {
      model.storage(kiosk, hop.link) != :scratch or model.is_made(kiosk, hop.link)
    }
  }

  claim if start == :restart and result.end is :found(entry) and entry != :folder {
    model.storage(kiosk, result.place) != :scratch or model.is_made(kiosk, result.place)
  }

  if byte_count(path) > max_path_bytes {
    return Route { hops: [], made: [], place: [], end: :blocked(:path_too_long) }
  }

  follow_from(kiosk, start, [], path, makes_folders, following)
}

// Follows a path that's relative to `folder`.
pub fn follow_from(
  kiosk: Kiosk,
  start: Start,
  folder: Place,
  path: Str,
  makes_folders: Bool = false,
  following: Following = :every_link,
) -> Route uses nothing {
  // The route is the one that the model takes.
  spec beginning = Walk { place: folder, names: path.parts('/'), following }
  spec expected = model.finish(kiosk, start, makes_folders, beginning)
  claim model.agrees(result, expected)

  claim terminates
  claim result.hops.size <= max_links
  claim every each in result.made { may_make(kiosk, start, makes_folders, each) }

  // Each link that was followed is one that the kiosk has at this start.
  claim every hop in result.hops { kiosk.entry_at(hop.link, start) == :link(hop.target) }

  // The route ends at what's really there, and never at a link that it should have followed.
  claim if result.end is :found(:link(_)) { following == :lasting_but_last }
  claim if result.end is :found(entry) and entry != :folder {
    kiosk.entry_at(result.place, start) == entry
  }

  claim if result.end is :vacant { kiosk.entry_at(result.place, start) is none }

  // It ends at a place below the kiosk's root, with no parent step or link left on the way there.
  claim if is_plain(folder) { is_plain(result.place) }
  claim if is_reachable(kiosk, start, [], folder) {
    folder_size = result.place.size - if result.end == :found(:folder) { 0 } else { 1 }
    folder_size >= 0 and is_reachable(kiosk, start, result.made, result.place[..folder_size])
  }

  var place = folder, hops = List<Hop>(), made = List<Place>()

  // The first `own_count` pending names are the path's own, and the rest came from links.
  var pending = names_last_first(path), own_count = pending.size

  // The model takes a step for each name that's popped here.
  spec var walk = beginning
  while pending.pop() is some(name) {
    decreases (max_links - hops.size, pending.size)
    invariant model.finish(kiosk, start, makes_folders, walk) == expected
    invariant walk.place == place and walk.made == made and walk.link_count == hops.size
    invariant walk.names == pending.reversed() and walk.linked_count == pending.size - own_count
    invariant walk.end == :found(:folder) and own_count <= pending.size
    invariant walk.following == following

    // The route only ever goes down into a folder, so each place on the way can be reached.
    invariant if is_reachable(kiosk, start, [], folder) { is_reachable(kiosk, start, made, place) }

    prove walk.names[0] == name and walk.names[1..] == pending.reversed()
    spec before = walk
    spec walk = model.step(kiosk, start, makes_folders, walk)

    is_from_link = pending.size >= own_count
    own_count = min(own_count, pending.size)

    // An empty name comes from a doubled or a final slash. It stays pending like any other, so what
    // comes before a final slash has to be a folder.
    if name == "" or name == "." { continue }
    if name == ".." {
      _ = place.pop()  // The root is its own parent.
      continue
    }

    place.push(name)
    prove place == before.place + [name]
    prove kiosk.entry_at(place, start) == model.entry(kiosk, start, before.place + [name])
    prove byte_count(name) == model.size_on_disk(name)
    if byte_count(name) > max_name_bytes {
      return Route { hops, made, place, end: :blocked(:name_too_long) }
    }

    match kiosk.entry_at(place, start) {
      some(:folder) => {}
      some(:link(target)) if following != :lasting_but_last or not pending.is_empty() => {
        if hops.size == max_links {
          return Route { hops, made, place, end: :blocked(:too_many_links) }
        }

        if following != :every_link and kiosk.entry_at(place, :restart) is none {
          return Route { hops, made, place, end: :blocked(:wiped_link) }
        }

        proof model.step_follows_link(kiosk, start, makes_folders, before, target)
        hops.push(Hop { link: place, target })
        if target.starts_with("/") { place.clear() } else { _ = place.pop() }
        pending.append(names_last_first(target))
        prove pending.reversed() == target.parts('/') + before.names[1..]
      }
      some(entry) if pending.is_empty() => return Route { hops, made, place, end: :found(entry) }
      some(_) => return Route { hops, made, place, end: :blocked(:not_folder) }
      none if made.has(place) => {}
      none if pending.is_empty() => return Route { hops, made, place, end: :vacant }
      none => match obstacle_to_making(makes_folders, is_from_link, kiosk.storage_at(place)) {
        some(obstacle) => return Route { hops, made, place, end: :blocked(obstacle) }
        none => made.push(copy place)
      }
    }
  }

  Route { hops, made, place, end: :found(:folder) }
}

spec fn may_make(kiosk: Kiosk, start: Start, makes_folders: Bool, folder: [Text]) -> Bool {
  makes_folders
    and model.storage(kiosk, folder) != :system
    and model.entry(kiosk, start, folder) is none
}

spec fn is_plain(place: [Text]) -> Bool {
  every name in place { name != "" and name != "." and name != ".." }
}

// Each step down to the place is a folder that the kiosk has, or one that was made.
spec fn is_reachable(kiosk: Kiosk, start: Start, made: [Place], place: [Text]) -> Bool {
  every depth in 1..=place.size {
    kiosk.entry_at(place[..depth], start) == :folder or made.has(place[..depth])
  }
}

table obstacle_to_making(makes_folders: Bool, is_from_link: Bool, storage: Storage) -> Obstacle? {
  false | _     | _                       => :missing_folder
  true  | true  | _                       => :missing_target
  true  | false | :system                 => :read_only
  true  | false | :persistent or :scratch => none
}

fn names_last_first(path: Str) -> List<Text> {
  claim result.reversed() == path.parts('/')

  path.split('/').map(name => Text(name)).reversed()
}

// A byte that isn't UTF-8 takes four in a name's text, but only one on the disk.
pub fn byte_count(text: Str) -> Size { system.raw_name_bytes(text).size }
