# Notes

## Open questions
None.

## Rules that must always hold
1. A path leads where it would on the running kiosk. Absolute links and parent steps stay inside the
   kiosk, and never reach the build computer.
2. A path for temporary passenger data never passes if it lands in persistent storage.
3. A path that has to survive never passes if its write fails, is wiped, or can't be found by the
   same path after a restart.
4. Nothing that's staged in scratch space is there after a restart.
5. Every file beneath an attachment point is listed as hidden, and no path leads to one.
6. The survey always ends, whatever loops the links make, and changes nothing on the build computer.
7. If a folder passes `read`, everything that can be opened by going down from it at the first start
   is still there after a restart.
8. A survey never passes without checking at least one need.
9. An `erase` need that passes makes nothing in persistent storage, not even a folder.

## Other rules
- Owners and modes are ignored, so a write fails only for where its path leads.
- The kiosk makes no missing attachment point. Each has to be a folder that's there after a restart,
  so no area can be attached inside scratch space.
- The application makes folders only where a need says `mkdir`.
- /dev, /proc, /sys and /run aren't special, and have only what's staged or attached there. So if the
  root is persistent, `survive /run/state` passes unless scratch space is attached at /run.
- Hidden files are listed, but don't change the exit code.
- A file of needs that's malformed or has no needs is refused before any staged folder is read.
- If any staged folder can't be read, there's no report, even if no path goes through it or an area
  can't be attached.
- Otherwise, if an area can't be attached, only that is reported, since the kiosk wouldn't start as
  planned.
- Each need is judged alone. What one need writes or makes isn't there for another.
- Each start is judged from what's staged. What a need writes or makes at the first start isn't
  there when its path is followed after the restart.
- An entry inside a need's folder is followed from its own folder, so the links on the way to that
  folder don't count toward its limit of 40.
- A lost link is named like a lost folder, without what it led to. If the need's own folder is lost,
  or its path has no final `/`, nothing inside it is named. Name order is that of the names' bytes.
- A folder that an `erase` need leaves in persistent storage is given as the reason only if nothing
  else fails the need at either start.
- A name can have 255 bytes and a path 4,095, as on Linux.
- A line of needs ends with LF or CR LF. It's refused if more words follow a lone CR in a comment.
- A byte that isn't UTF-8 is written in a need as itself, and `$'\xff'` is refused. The private-use
  characters U+10FE80 to U+10FEFF have to be written as themselves too, since as `$'\U…'` they're
  taken for such bytes.
- Each area is a separate copy of all that's in its staged folder, even if another area is staged
  inside it or in the same folder, or the build computer has something mounted there.
- The staged folders mustn't change during a survey. A folder that's removed or moved meanwhile may
  be left out without a warning.
- A staged folder that the command line names may be a link. No link inside it is followed on the
  build computer.
- A need that's met shows where its path lands after a restart.
- Hidden entries include folders and links, and are named as they're staged.
- In the report, a backslash is doubled, and control characters and bytes that aren't UTF-8 are
  written as `\xNN`.
