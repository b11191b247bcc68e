// Why a step that can run at both starts asks for the same things at each.
part of startup

// A restart may have to make a folder that's staged for the first start.
spec fn makes_alike(kiosk: Kiosk, first: [List<Name>], later: [List<Name>]) -> Bool {
  (every folder in first {
    later.has(folder) and model.entry(kiosk, :first, folder) is none
  })
    and every folder in later {
      model.entry(kiosk, :restart, folder) is none
        and model.storage(kiosk, folder) != :system
        and (first.has(folder) or model.entry(kiosk, :first, folder) == :folder)
    }
}

spec fn end_alike(kiosk: Kiosk, first: Walk, later: Walk) -> Bool {
  first.end is :blocked(_)
    or later.end is :blocked(_)
    or (first.place == later.place and makes_alike(kiosk, first.made, later.made))
}

proof fn steps_alike(kiosk: Kiosk, makes_folders: Bool, first: Walk, later: Walk) {
  require first.following != :every_link, first.end == :found(:folder), first.names.size > 0
  require later == Walk { ..first, made: later.made }, makes_alike(kiosk, first.made, later.made)

  spec next = model.step(kiosk, :first, makes_folders, first)
  spec next_later = model.step(kiosk, :restart, makes_folders, later)
  claim end_alike(kiosk, next, next_later)
  claim if next.end is :blocked(_) { next.names.size == 0 }
  claim if next_later.end is :blocked(_) { next_later.names.size == 0 }
  claim if next.end is not :blocked(_) and next_later.end is not :blocked(_) {
    (next.names.size == 0 and next_later.names.size == 0)
      or (next.end == :found(:folder)
        and next.following == first.following
        and next_later == Walk { ..next, made: next_later.made })
  }

  spec place = first.place + [first.names[0]]
  prove model.entry(kiosk, :restart, place) is none
    or model.entry(kiosk, :restart, place) == model.entry(kiosk, :first, place)
}

proof fn walks_alike(kiosk: Kiosk, makes_folders: Bool, first: Walk, later: Walk) {
  require first.following != :every_link, first.end == :found(:folder)
  require later == Walk { ..first, made: later.made }, makes_alike(kiosk, first.made, later.made)
  decreases (max(40 - first.link_count, 0), first.names.size)
  claim end_alike(
    kiosk,
    model.finish(kiosk, :first, makes_folders, first),
    model.finish(kiosk, :restart, makes_folders, later),
  )

  if first.names.size > 0 {
    steps_alike(kiosk, makes_folders, first, later)
    next = model.step(kiosk, :first, makes_folders, first)
    next_later = model.step(kiosk, :restart, makes_folders, later)
    if next.names.size > 0 and next_later.names.size > 0 {
      walks_alike(kiosk, makes_folders, next, next_later)
    }
  }
}

proof fn paths_land_alike(kiosk: Kiosk, path: [u8], makes_folders: Bool, following: Following) {
  require following != :every_link
  claim end_alike(
    kiosk,
    model.landing_by(kiosk, :first, path, makes_folders, following),
    model.landing_by(kiosk, :restart, path, makes_folders, following),
  )

  spec walk = Walk { place: [], names: path.parts('/'), following }
  walks_alike(kiosk, makes_folders, walk, walk)
}

proof fn step_lands_alike(kiosk: Kiosk, step: Step) {
  claim end_alike(
    kiosk,
    meaning.step_landing(kiosk, step, :first),
    meaning.step_landing(kiosk, step, :restart),
  )

  // These are the three ways in which a step follows its path.
  paths_land_alike(kiosk, step.path.trim_prefix("/") + "/", true, :lasting)
  paths_land_alike(kiosk, step.path, true, :lasting)
  paths_land_alike(kiosk, step.path, true, :lasting_but_last)
}

proof fn step_wants_alike(kiosk: Kiosk, step: Step, below: [Name]) {
  require meaning.has_source(kiosk, step, :first), meaning.has_source(kiosk, step, :restart)
  claim meaning.wanted(kiosk, step, :first, below) == meaning.wanted(kiosk, step, :restart, below)

  if step.action is :copy_of(source) { paths_land_alike(kiosk, source, false, :lasting) }
}

proof fn room_was_checked(kiosk: Kiosk, step: Step, start: Start, below: Spot) {
  require meaning.can_run(kiosk, step, start)
  claim meaning.has_room(kiosk, step, start, below.place)
}

// Making what a restart asks for does at the first start just what that start asks for.
spec fn serves_both(kiosk: Kiosk, step: Step, place: [Name]) -> Bool {
  asked = meaning.asked_for(kiosk, step, :restart, place)
  (if asked is some(entry) {
    model.can_have(kiosk, :first, place, entry) and model.can_have(kiosk, :restart, place, entry)
  })
    and (model.entry(kiosk, :first, place) is not none
      or meaning.asked_for(kiosk, step, :first, place) == asked)
}

proof fn step_asks_alike(kiosk: Kiosk, step: Step, place: [Name]) {
  require meaning.can_run(kiosk, step, :first), meaning.can_run(kiosk, step, :restart)
  claim serves_both(kiosk, step, place)

  step_lands_alike(kiosk, step)
  spec top = meaning.step_landing(kiosk, step, :restart).place
  if model.is_within(place, top) {
    below = place[top.size..]
    prove top + below == place
    step_wants_alike(kiosk, step, below)
    room_was_checked(kiosk, step, :first, Spot { place: below })
    room_was_checked(kiosk, step, :restart, Spot { place: below })
  }
}
