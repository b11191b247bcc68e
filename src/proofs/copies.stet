// Why `add_contents` lists all that's in the source of a `copy`, and nothing else.
part of startup

spec fn is_all_inside(kiosk: Kiosk, top: [Name], items: [Item]) -> Bool {
  every item in items { meaning.inside(kiosk, top, item.place) == item.entry }
}

// The way down to an entry is all folders.
proof fn inside_has_folders_above(kiosk: Kiosk, top: [Name], below: [Name], depth: Int) {
  require meaning.inside(kiosk, top, below) is not none, 0 < depth <= below.size
  decreases below.size
  claim model.entry(kiosk, :restart, top + below[..depth]) is not none
  claim depth == below.size or model.entry(kiosk, :restart, top + below[..depth]) == :folder

  if depth < below.size {
    inside_has_folders_above(kiosk, top, below[..below.size - 1], depth)
  }
}

// The items have the entry at `above`, and all that's inside it.
spec fn has_all_from(kiosk: Kiosk, top: [Name], items: [Item], above: [Name]) -> Bool {
  opaque
  every below: Spot {
    if model.is_within(below.place, above) and meaning.inside(kiosk, top, below.place) is not none {
      has_item_at(items, below.place)
    }
  }
}

proof fn more_is_complete(kiosk: Kiosk, top: [Name], items: [Item], more: [Item], above: [Name]) {
  require has_all_from(kiosk, top, items, above), every item in items { more.has(item) }
  claim has_all_from(kiosk, top, more, above)
}

proof fn leaf_is_complete(kiosk: Kiosk, top: [Name], items: [Item], leaf: [Name]) {
  require leaf.size > 0,
    has_item_at(items, leaf),
    model.entry(kiosk, :restart, top + leaf) != :folder
  claim has_all_from(kiosk, top, items, leaf)

  prove every below: Spot {
    if model.is_within(below.place, leaf) and meaning.inside(kiosk, top, below.place) is not none {
      below.place == leaf
    }
  } by {
    inside_has_folders_above(kiosk, top, below.place, leaf.size)
  }
}

proof fn folder_is_complete(
  kiosk: Kiosk,
  top: [Name],
  items: [Item],
  above: [Name],
  names: [Text],
) {
  require above.size == 0 or has_item_at(items, above)
  require every name in names { has_all_from(kiosk, top, items, above + [name]) }
  require every name: Name {
    names.has(name) or model.entry(kiosk, :restart, (top + above) + [name]) is none
  }

  claim has_all_from(kiosk, top, items, above)

  prove every below: Spot {
    if model.is_within(below.place, above) and meaning.inside(kiosk, top, below.place) is not none {
      has_item_at(items, below.place)
    }
  } by {
    if below.place.size > above.size {
      name = below.place[above.size]
      inside_has_folders_above(kiosk, top, below.place, above.size + 1)
      prove below.place[..above.size + 1] == above + [name]
    }
  }
}
