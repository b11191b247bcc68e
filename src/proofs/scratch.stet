// Why what's staged in scratch space changes nothing after a restart.
part of independence

proof fn lookups_ignore_scratch(a: Kiosk, b: Kiosk, place: [Name]) {
  require differ_only_in_scratch(a, b)
  claim model.storage(a, place) == model.storage(b, place)
  claim model.entry(a, :restart, place) == model.entry(b, :restart, place)
}

proof fn walks_ignore_scratch(a: Kiosk, b: Kiosk, makes_folders: Bool, walk: Walk) {
  require differ_only_in_scratch(a, b)
  decreases (max(40 - walk.link_count, 0), walk.names.size)
  claim model.finish(a, :restart, makes_folders, walk)
    == model.finish(b, :restart, makes_folders, walk)

  if walk.names.size > 0 {
    lookups_ignore_scratch(a, b, walk.place + [walk.names[0]])
    walks_ignore_scratch(a, b, makes_folders, model.step(a, :restart, makes_folders, walk))
  }
}

proof fn entries_ignore_scratch(a: Kiosk, b: Kiosk, kind: Kind, folder: [Name], name: Name) {
  require differ_only_in_scratch(a, b)
  claim if (kind != :read or has_empty_scratch(b))
      and meaning.entry_suits(a, kind, :restart, folder, name) {
    meaning.entry_suits(b, kind, :restart, folder, name)
  }

  claim meaning.subfolder(a, :restart, folder, name) == meaning.subfolder(b, :restart, folder, name)

  lookups_ignore_scratch(a, b, folder + [name])
  walks_ignore_scratch(a, b, false, Walk { place: folder, names: name.parts('/') })
}

proof fn descents_ignore_scratch(a: Kiosk, b: Kiosk, top: [Name], names: [Name]) {
  require differ_only_in_scratch(a, b)
  decreases names.size
  claim meaning.descend(a, :restart, top, names) == meaning.descend(b, :restart, top, names)

  if names.size > 0 {
    descents_ignore_scratch(a, b, top, names[..names.size - 1])
    if meaning.descend(a, :restart, top, names[..names.size - 1]) is some(folder) {
      entries_ignore_scratch(a, b, :read, folder, names[names.size - 1])
    }
  }
}

proof fn contents_ignore_scratch(a: Kiosk, b: Kiosk, kind: Kind, top: [Name]) {
  require differ_only_in_scratch(a, b)

  spec carries_over =
    (kind != :read or has_empty_scratch(b)) and meaning.holds_throughout(a, kind, :restart, top)
  claim if carries_over { meaning.holds_throughout(b, kind, :restart, top) }

  if carries_over {
    prove every descent: meaning.Descent {
      if meaning.descend(b, :restart, top, descent.names) is some(folder) {
        every name: Name { meaning.entry_suits(b, kind, :restart, folder, name) }
      }
    } by {
      descents_ignore_scratch(a, b, top, descent.names)
      if meaning.descend(b, :restart, top, descent.names) is some(folder) {
        prove every name: Name { meaning.entry_suits(b, kind, :restart, folder, name) } by {
          entries_ignore_scratch(a, b, kind, folder, name)
        }
      }
    }
  }
}
