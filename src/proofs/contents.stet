// Why `check_contents` finds a fault just when a folder has one, and why it ends.
part of verdicts

// `open` are the folders that have been reached but not yet gone through, and `is_clean` means that
// no fault has been found.
spec fn is_on_course(
  kiosk: Kiosk,
  kind: Kind,
  start: Start,
  top: [Name],
  reached: [List<Name>],
  open: [List<Name>],
  is_clean: Bool,
) -> Bool {
  reached.has(top)
    and every folder in open {
      is_inside(kiosk, start, top, folder) and meaning.place_suits(kiosk, kind, folder)
    }
    and if is_clean {
      every folder in reached {
        open.has(folder) or is_all_cleared(kiosk, kind, start, reached, folder)
      }
    } else {
      not meaning.holds_throughout(kiosk, kind, start, top)
    }
}

spec fn is_inside(kiosk: Kiosk, start: Start, top: [Name], folder: [Name]) -> Bool {
  opaque
  any descent: meaning.Descent { meaning.descend(kiosk, start, top, descent.names) == folder }
}

// The entry suits the need, and any folder that it leads to has been reached.
spec fn is_cleared(
  kiosk: Kiosk,
  kind: Kind,
  start: Start,
  reached: [List<Name>],
  folder: [Name],
  name: Name,
) -> Bool {
  meaning.entry_suits(kiosk, kind, start, folder, name)
    and if meaning.subfolder(kiosk, start, folder, name) is some(below) { reached.has(below) }
}

spec fn is_all_cleared(
  kiosk: Kiosk,
  kind: Kind,
  start: Start,
  reached: [List<Name>],
  folder: [Name],
) -> Bool {
  every name: Name { is_cleared(kiosk, kind, start, reached, folder, name) }
}

proof fn descent_is_inside(
  kiosk: Kiosk,
  start: Start,
  top: [Name],
  descent: meaning.Descent,
  folder: [Name],
) {
  require meaning.descend(kiosk, start, top, descent.names) == folder
  claim is_inside(kiosk, start, top, folder)
}

proof fn top_is_inside(kiosk: Kiosk, start: Start, top: [Name]) {
  claim is_inside(kiosk, start, top, top)
}

proof fn subfolder_is_inside(
  kiosk: Kiosk,
  start: Start,
  top: [Name],
  folder: [Name],
  name: Name,
  below: [Name],
) {
  require is_inside(kiosk, start, top, folder),
    meaning.subfolder(kiosk, start, folder, name) == below
  claim is_inside(kiosk, start, top, below)

  prove every descent: meaning.Descent {
    if meaning.descend(kiosk, start, top, descent.names) == folder {
      is_inside(kiosk, start, top, below)
    }
  } by {
    longer = descent.names + [name]
    prove longer[..longer.size - 1] == descent.names
    descent_is_inside(kiosk, start, top, meaning.Descent { names: longer }, below)
  }
}

proof fn fault_is_real(
  kiosk: Kiosk,
  kind: Kind,
  start: Start,
  top: [Name],
  folder: [Name],
  name: Name,
) {
  require is_inside(kiosk, start, top, folder), name.size <= 1 << 48
  require not meaning.entry_suits(kiosk, kind, start, folder, name)
  claim not meaning.holds_throughout(kiosk, kind, start, top)
}

proof fn folder_is_done(
  kiosk: Kiosk,
  kind: Kind,
  start: Start,
  top: [Name],
  reached: [List<Name>],
  open: [List<Name>],
  folder: [Name],
  is_clean: Bool,
) {
  require is_on_course(kiosk, kind, start, top, reached, open + [folder], is_clean)
  require not is_clean or is_all_cleared(kiosk, kind, start, reached, folder)
  claim is_on_course(kiosk, kind, start, top, reached, open, is_clean)
}

proof fn nothing_is_missed(
  kiosk: Kiosk,
  kind: Kind,
  start: Start,
  top: [Name],
  reached: [List<Name>],
) {
  require reached.has(top)
  require every folder in reached { is_all_cleared(kiosk, kind, start, reached, folder) }
  claim meaning.holds_throughout(kiosk, kind, start, top)

  prove every descent: meaning.Descent {
    if meaning.descend(kiosk, start, top, descent.names) is some(folder) { reached.has(folder) }
  } by {
    descent_is_reached(kiosk, kind, start, top, reached, descent.names)
  }
}

proof fn descent_is_reached(
  kiosk: Kiosk,
  kind: Kind,
  start: Start,
  top: [Name],
  reached: [List<Name>],
  names: [Name],
) {
  require reached.has(top)
  require every folder in reached { is_all_cleared(kiosk, kind, start, reached, folder) }
  decreases names.size
  claim if meaning.descend(kiosk, start, top, names) is some(folder) { reached.has(folder) }

  if names.size > 0 {
    descent_is_reached(kiosk, kind, start, top, reached, names[..names.size - 1])
  }
}

// How many of the folders that have entries are waiting, or have yet to be reached.
spec fn unopened_count(listings: [List<Name>], reached: [List<Name>], open: [List<Name>]) -> Int {
  opaque

  claim result >= 0

  listings.count(folder => not reached.has(folder)) + open.count(folder => listings.has(folder))
}

proof fn opening_counts(
  listings: [List<Name>],
  reached: [List<Name>],
  open: [List<Name>],
  folder: [Name],
) {
  claim unopened_count(listings, reached, open + [folder])
    == unopened_count(listings, reached, open) + Int(listings.has(folder))
}

proof fn reaching_counts(
  listings: [List<Name>],
  reached: [List<Name>],
  open: [List<Name>],
  folder: [Name],
) {
  require not reached.has(folder)
  claim unopened_count(listings, reached + [folder], open + [folder])
    <= unopened_count(listings, reached, open)
}
