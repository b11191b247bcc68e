// Why `hidden_entries` lists just what's hidden.
part of assembly

spec fn lists_area(kiosk: Kiosk, hidden: [Hidden], staged_in: Int) -> Bool {
  0 <= staged_in < kiosk.attachments.size
    and every folder, entries in kiosk.attachments[staged_in].area.tree.folders {
      if is_covered(kiosk, staged_in, folder) {
        every name, _ in entries { lists(hidden, staged_in, folder, name) }
      }
    }
}

proof fn covered_is_hidden(kiosk: Kiosk, item: Hidden, folder: Place, name: Text) {
  require item.staged_in < kiosk.attachments.size, item.below == folder + [name]

  spec attachment = kiosk.attachments[item.staged_in]

  require attachment.area.tree.folders.get(folder) is some(entries)
    and entries.get(name) == item.entry
  require item.cover == model.holder(kiosk, attachment.point + folder), item.cover != item.staged_in

  claim is_hidden(kiosk, item)
}
