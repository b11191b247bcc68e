// Why checking each entry of a folder covers every path that goes down from it, and why a path that
// finds something after a restart finds the same at the first start.
part of harms

// `walk` is the real path, and `probe` is the check of the entry that it's going through, so the
// real path has `rest` still to go after that. `descent` leads to any folder that the probe ends
// at.
proof fn walk_stays_allowed(
  kiosk: Kiosk,
  kind: Kind,
  start: Start,
  top: [Name],
  descent: [Name],
  walk: Walk,
  probe: Walk,
  rest: [Name],
) {
  require meaning.holds_throughout(kiosk, kind, start, top), goes_down(rest)
  require is_probe_of(probe, walk, rest)

  spec probed = model.finish(kiosk, start, false, probe)

  require meaning.suits(kiosk, kind, start, probed)
  require probed.end != :found(:folder)
    or meaning.descend(kiosk, start, top, descent) == probed.place
  decreases (rest.size, max(40 - walk.link_count, 0), probe.names.size)

  // The first claim is about storage alone, and the second adds the rule on /dev. The second
  // doesn't imply the first, since it has to let off a write that makes the name /dev, which isn't
  // an entry and so is never checked. The first says that even that write is in the right storage.
  spec landed = model.finish(kiosk, start, false, walk)
  claim landed.end is :blocked(_)
    or meaning.allows(kind, model.storage(kiosk, landed.place))
    or (kind != :survive and meaning.ends_at_null_device(kiosk, landed))
  claim landed.end is :blocked(_)
    or meaning.place_suits(kiosk, kind, landed.place)
    or (kind != :survive and meaning.ends_at_null_device(kiosk, landed))
    or (landed.place == ["dev"] and landed.end == :vacant)

  if probe.names.size > 0 {
    next = model.step(kiosk, start, false, walk)
    next_probe = model.step(kiosk, start, false, probe)
    steps_agree(kiosk, start, walk, probe, rest)
    if next.end == :found(:folder) {
      walk_stays_allowed(kiosk, kind, start, top, descent, next, next_probe, rest)
    }
  } else if rest.size > 0 {
    name = rest[0]
    next_probe = Walk { place: walk.place, names: [name] }
    prove probed == probe and walk.names == [name] + rest[1..]
    prove goes_down(rest[1..])
    if name == "" or name == "." {
      walk_stays_allowed(kiosk, kind, start, top, descent, walk, next_probe, rest[1..])
    } else if model.size_on_disk(name) <= 255 {
      path = meaning.Descent { names: descent }
      entry_was_checked(kiosk, kind, start, top, path, walk.place, name)
      if model.entry(kiosk, start, walk.place + [name]) is not none | some(:file) {
        parts_one(name, '/')
        walk_stays_allowed(kiosk, kind, start, top, descent + [name], walk, next_probe, rest[1..])
      }
    }
  }
}

// The same induction, for a folder that's read. The probe is the check that's made after a restart.
proof fn walk_loses_nothing(
  kiosk: Kiosk,
  top: [Name],
  descent: [Name],
  walk: Walk,
  probe: Walk,
  rest: [Name],
) {
  require meaning.holds_throughout(kiosk, :read, :restart, top), goes_down(rest)
  require is_probe_of(probe, walk, rest)

  spec probed = model.finish(kiosk, :restart, false, probe)

  require meaning.suits(kiosk, :read, :restart, probed)
  require probed.end != :found(:folder)
    or meaning.descend(kiosk, :restart, top, descent) == probed.place
  decreases (rest.size, max(40 - walk.link_count, 0), probe.names.size)

  spec opened = model.finish(kiosk, :first, false, walk)
  claim if opened.end is :found(_) { model.finish(kiosk, :restart, false, walk) == opened }
  claim if opened.end == :found(:file) { not model.is_wiped_file(kiosk, opened.place) }

  if probe.names.size > 0 {
    next = model.step(kiosk, :restart, false, walk)
    next_probe = model.step(kiosk, :restart, false, probe)
    steps_agree(kiosk, :restart, walk, probe, rest)
    restart_only_removes(kiosk, walk.place + [walk.names[0]])
    if next.end == :found(:folder) {
      walk_loses_nothing(kiosk, top, descent, next, next_probe, rest)
    }
  } else if rest.size > 0 {
    name = rest[0]
    next_probe = Walk { place: walk.place, names: [name] }
    prove probed == probe and walk.names == [name] + rest[1..]
    if name == "" or name == "." {
      walk_loses_nothing(kiosk, top, descent, walk, next_probe, rest[1..])
    } else if model.size_on_disk(name) <= 255 {
      path = meaning.Descent { names: descent }
      entry_was_checked(kiosk, :read, :restart, top, path, walk.place, name)
      if model.entry(kiosk, :restart, walk.place + [name]) is not none | some(:file) {
        parts_one(name, '/')
        walk_loses_nothing(kiosk, top, descent + [name], walk, next_probe, rest[1..])
      }
    }
  }
}

proof fn restart_only_removes(kiosk: Kiosk, place: [Name]) {
  claim model.entry(kiosk, :restart, place) is none
    or model.entry(kiosk, :restart, place) == model.entry(kiosk, :first, place)
}

spec fn is_probe_of(probe: Walk, walk: Walk, rest: [Name]) -> Bool {
  walk.place == probe.place
    and walk.names == probe.names + rest
    and walk.link_count >= probe.link_count >= 0
    and walk.made == []
    and probe.made == []
    and walk.end == :found(:folder)
    and probe.end == :found(:folder)
    and walk.following == :every_link
    and probe.following == :every_link
}

proof fn entry_was_checked(
  kiosk: Kiosk,
  kind: Kind,
  start: Start,
  top: [Name],
  descent: meaning.Descent,
  folder: [Name],
  name: Name,
) {
  require meaning.holds_throughout(kiosk, kind, start, top), name.size <= 1 << 48
  require meaning.descend(kiosk, start, top, descent.names) == folder
  claim meaning.entry_suits(kiosk, kind, start, folder, name)
}

// Having more names to go, or more links behind it, can block a walk but can't turn it aside.
proof fn steps_agree(kiosk: Kiosk, start: Start, walk: Walk, probe: Walk, rest: [Name]) {
  require is_probe_of(probe, walk, rest)
  require probe.names.size > 0

  spec next = model.step(kiosk, start, false, walk)
  spec next_probe = model.step(kiosk, start, false, probe)
  claim next.end == :found(:folder) or next.names.size == 0
  claim if next.end is not :blocked(_) {
    next.end == next_probe.end
      and next.place == next_probe.place
      and next.names == next_probe.names + rest
      and next.link_count >= next_probe.link_count >= 0
      and next.made == []
      and next_probe.made == []
      and next.following == :every_link
      and next_probe.following == :every_link
  }

  claim if next.end == :found(:folder) {
    (walk.link_count < next.link_count <= 40)
      or (next.link_count == walk.link_count and next_probe.names.size < probe.names.size)
  }

  prove walk.names[0] == probe.names[0] and walk.names[1..] == probe.names[1..] + rest
}

proof fn first_start_walks_alike(kiosk: Kiosk, walk: Walk) {
  require walk.made == [], model.finish(kiosk, :restart, false, walk).end is :found(_)
  decreases (max(40 - walk.link_count, 0), walk.names.size)
  claim model.finish(kiosk, :first, false, walk) == model.finish(kiosk, :restart, false, walk)

  if walk.names.size > 0 {
    next = model.step(kiosk, :restart, false, walk)
    first_start_walks_alike(kiosk, next)
  }
}
