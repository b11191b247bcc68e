// Why the null device changes nothing for a need that never reaches it.
part of independence

proof fn lookups_ignore_null(bare: Kiosk, kiosk: Kiosk, start: Start, spot: Spot) {
  require differ_only_in_null_device(bare, kiosk)
  claim model.storage(bare, spot.place) == model.storage(kiosk, spot.place)
  claim if spot.place == model.dev_null() {
    model.entry(kiosk, start, spot.place) == :special
  } else {
    model.entry(bare, start, spot.place) == model.entry(kiosk, start, spot.place)
  }
}

proof fn walks_ignore_null(
  bare: Kiosk,
  kiosk: Kiosk,
  start: Start,
  makes_folders: Bool,
  walk: Walk,
) {
  require differ_only_in_null_device(bare, kiosk), walk.following == :every_link
  require model.finish(kiosk, start, makes_folders, walk).place != model.dev_null()
  decreases (max(40 - walk.link_count, 0), walk.names.size)
  claim model.finish(bare, start, makes_folders, walk)
    == model.finish(kiosk, start, makes_folders, walk)

  if walk.names.size > 0 {
    lookups_ignore_null(bare, kiosk, start, Spot { place: walk.place + [walk.names[0]] })
    walks_ignore_null(
      bare,
      kiosk,
      start,
      makes_folders,
      model.step(kiosk, start, makes_folders, walk),
    )
  }
}

proof fn entries_ignore_null(
  bare: Kiosk,
  kiosk: Kiosk,
  kind: Kind,
  start: Start,
  folder: [Name],
  name: Name,
) {
  require differ_only_in_null_device(bare, kiosk), entry_avoids_null(kiosk, start, folder, name)
  claim meaning.entry_suits(bare, kind, start, folder, name)
    == meaning.entry_suits(kiosk, kind, start, folder, name)
  claim meaning.subfolder(bare, start, folder, name)
    == meaning.subfolder(kiosk, start, folder, name)

  if model.entry(kiosk, start, folder + [name]) is not none | some(:file) {
    walks_ignore_null(bare, kiosk, start, false, Walk { place: folder, names: name.parts('/') })
  }
}

proof fn descents_ignore_null(bare: Kiosk, kiosk: Kiosk, start: Start, top: [Name], names: [Name]) {
  require differ_only_in_null_device(bare, kiosk), contents_avoid_null(kiosk, start, top)
  decreases names.size
  claim meaning.descend(bare, start, top, names) == meaning.descend(kiosk, start, top, names)

  if names.size > 0 {
    descents_ignore_null(bare, kiosk, start, top, names[..names.size - 1])
    if meaning.descend(kiosk, start, top, names[..names.size - 1]) is some(folder) {
      entries_ignore_null(bare, kiosk, :read, start, folder, names[names.size - 1])
    }
  }
}

proof fn contents_ignore_null(bare: Kiosk, kiosk: Kiosk, kind: Kind, start: Start, top: [Name]) {
  require differ_only_in_null_device(bare, kiosk), contents_avoid_null(kiosk, start, top)
  claim meaning.holds_throughout(bare, kind, start, top)
    == meaning.holds_throughout(kiosk, kind, start, top)

  prove every descent: meaning.Descent {
    meaning.descend(bare, start, top, descent.names)
        == meaning.descend(kiosk, start, top, descent.names)
      and if meaning.descend(kiosk, start, top, descent.names) is some(folder) {
        every name: Name {
          meaning.entry_suits(bare, kind, start, folder, name)
            == meaning.entry_suits(kiosk, kind, start, folder, name)
        }
      }
  } by {
    descents_ignore_null(bare, kiosk, start, top, descent.names)
    if meaning.descend(kiosk, start, top, descent.names) is some(folder) {
      prove every name: Name {
        meaning.entry_suits(bare, kind, start, folder, name)
          == meaning.entry_suits(kiosk, kind, start, folder, name)
      } by {
        entries_ignore_null(bare, kiosk, kind, start, folder, name)
      }
    }
  }
}

proof fn needs_ignore_null(bare: Kiosk, kiosk: Kiosk, need: Need, start: Start) {
  require differ_only_in_null_device(bare, kiosk), avoids_null(kiosk, need, start)
  claim meaning.landing(bare, need, start) == meaning.landing(kiosk, need, start)
  claim meaning.is_met_at(bare, need, start) == meaning.is_met_at(kiosk, need, start)

  if model.size_on_disk(need.path) <= 4095 {
    walks_ignore_null(bare, kiosk, start, need.makes_folders, Walk {
      place: [],
      names: need.path.parts('/'),
    })
  }

  spec top = meaning.landing(kiosk, need, start)
  if top.end == :found(:folder) and need.path.ends_with("/") {
    contents_ignore_null(bare, kiosk, need.kind, start, top.place)
  }
}
