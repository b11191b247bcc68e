// Small kiosks for tests.
import ./kiosk { Area, Kiosk, Storage }
import ./tree { Entry, Place, Tree }

pub fn place(path: Str) -> Place {
  path.split('/').filter(name => not name.is_empty()).map(name => Text(name))
}

// Each item is a file ("a/b"), a folder ("a/"), a link ("a -> b") or a named pipe ("a|"). The
// folders above it are added too.
pub fn area(storage: Storage, items: [Str]) -> Area {
  var tree = Tree {}
  for item in items {
    (path, target) = item.cut_text(" -> ")
    names = place(path.trim_suffix("|"))
    for depth, name in names {
      entry: Entry = if depth < names.size - 1 or path.ends_with("/") {
        :folder
      } else if target is some(text) {
        :link(text)
      } else if path.ends_with("|") {
        :special
      } else {
        :file
      }

      tree.add(copy names[..depth], name, entry)
    }
  }

  Area { storage, staged_at: storage.name, tree }
}

// A system at /, persistent storage at /data and scratch space at /tmp.
pub fn sample(system: [Str] = [], data: [Str] = [], scratch: [Str] = []) -> Kiosk {
  var kiosk = Kiosk(area(:system, system.list() + ["data/", "tmp/"]))
  kiosk.attach(place("/data"), area(:persistent, data))
  kiosk.attach(place("/tmp"), area(:scratch, scratch))
  kiosk
}

// The same, with an empty /dev in the system, and so with the null device.
pub fn with_null_device(system: [Str] = [], data: [Str] = [], scratch: [Str] = []) -> Kiosk {
  var kiosk = sample(system.list() + ["dev/"], data, scratch)
  kiosk.provide_null_device()
  kiosk
}

// A system at /, and an area at /dev with these items.
pub fn with_dev(storage: Storage, items: [Str] = []) -> Kiosk {
  var kiosk = Kiosk(area(:system, ["dev/"]))
  kiosk.attach(place("/dev"), area(storage, items))
  kiosk.provide_null_device()
  kiosk
}

// The characters that a need or a step can't have as themselves.
pub fn invisible_chars() -> List<Char> {
  var codes: List<Int> = [0xa0, 0xad, 0x3000, 0xfeff]
  for (low, high) in [(0x2000, 0x200f), (0x2028, 0x202f), (0x205f, 0x206f)] {
    for code in low..=high { codes.push(code) }
  }

  codes.map(code => Char.of(u32(code)) else panic("none is a surrogate"))
}
