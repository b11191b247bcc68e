// What one staged folder holds, as plain data. No file's contents are needed, so none are kept.

// The names that lead from a top folder down to something. The top folder itself has none.
pub type Place = List<Text>

// `special` is a device, a named pipe or a socket.
pub type Entry = file | folder | link(target: Text) | special

// Each folder's entries by name, in the order that they're added and reported. An empty folder
// needn't be listed.
pub data Tree { folders: Map<Place, Map<Text, Entry>> = Map() }

pub fn Tree.add(edit self, folder: Place, name: Str, take entry: Entry) {
  @folders.get_or_insert(folder, Map()).put(name, entry)
}

// Follows no link, so a place that's below a link has no entry.
pub fn Tree.entry_at(self, place: [Text]) -> Entry? {
  name = place.last() else return :folder
  entries = try @folders.get(place[..place.size - 1])
  try entries.get(name)
}

// Spells a place as an absolute path.
pub fn path_of(place: [Text]) -> Text { "/" + place.join("/") }

expect path_of([]) == "/" and path_of(["var", "log"]) == "/var/log"
