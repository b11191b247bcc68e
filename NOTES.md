# Notes

## Open questions
- Should a write fail if it only passes through /dev? The ticket goes by where a path ends, and so
  does rule 15. So if /dev is a link to opt/dev, `write /dev/sda` is judged at /opt/dev/sda like any
  other file, and `write /dev/new/../../data/a mkdir` may pass though it makes a folder in /dev.

## Rules that must always hold
1. A path leads where it would on the running kiosk. Absolute links and parent steps stay inside the
   kiosk, and never reach the build computer.
2. A path for temporary passenger data never passes if it lands in persistent storage.
3. A path that has to survive never passes if its write fails, is wiped, or can't be found by the
   same path after a restart.
4. Nothing that's staged in scratch space is there after a restart, unless a startup step makes it
   again. Even then, a file is only a new one of that name.
5. Every file beneath an attachment point is listed as hidden, and no path leads to one.
6. The survey always ends, whatever loops the links make, and changes nothing on the build computer.
7. If a folder passes `read`, everything that can be opened by going down from it at the first start
   is still there after a restart.
8. A survey never passes without checking at least one need.
9. An `erase` need that passes makes nothing in persistent storage, not even a folder.
10. A startup step never changes or replaces what's already there, and never makes anything in a
    read-only area or on the build computer.
11. If the steps succeed, all that they make is there at every start, at the same place.
12. Passenger data never passes if a link that a step made or copied takes it to persistent storage.
13. Only /dev/null can be the null device. A write to any other device, pipe or socket fails, even
    one that's named null or was copied from it.
14. The null device doesn't change the answer for a need whose path and folder never reach /dev/null.
15. No write passes in /dev, except at the null device or in scratch space at /dev/shm.
16. `read` never passes by way of a file that's staged in scratch space.

## Other rules
- Owners and modes are ignored, so a write fails only for where its path leads.
- The kiosk makes no missing attachment point. Each has to be a folder that's there after a restart,
  so no area can be attached inside scratch space.
- The application makes folders only where a need says `mkdir`.
- Apart from the null device, /dev, /proc, /sys and /run have only what's staged, attached or made
  there. So if the root is persistent, `survive /run/state` passes unless scratch space is attached
  at /run.
- Whether there's a null device is settled after the last area is attached and before the first step.
  So a /dev that only a step makes has none, and nor does the route of an area that can't be attached.
- The null device isn't storage, so `erase` may end there even if /dev is in a persistent area.
- A path that's blocked in /dev keeps that reason. If a need's folder has /dev in it, /dev is named
  without its contents.
- Each place in /dev/shm goes by its own area, so scratch space that's attached further down counts.
- Rules 7 and 9 hold on the way to the null device too. A link to it that a restart wipes fails `read`
  of its folder, and `erase` fails if its `mkdir` leaves a folder in persistent storage.
- A `copy` of /dev makes an ordinary device named null, which counts for the needs of the folder that
  it's copied to. Rule 14 takes what the steps make as given.
- Hidden files are listed, but don't change the exit code.
- A file of needs that's malformed or has no needs is refused before any staged folder is read. So
  is a file of steps that's malformed, has no steps or can't be read, but a mistake in the needs
  comes first.
- If any staged folder can't be read, there's no report, even if no path goes through it or an area
  can't be attached.
- Otherwise, if an area can't be attached, only that is reported, since the kiosk wouldn't start as
  planned.
- Each need is judged alone. What one need writes or makes isn't there for another.
- Each start is judged from what's staged and what the steps make at that start. What a need writes or makes at the first start isn't
  there when its path is followed after the restart.
- An entry inside a need's folder is followed from its own folder, so the links on the way to that
  folder don't count toward its limit of 40.
- A device, a named pipe or a socket has no contents, so like a folder or a link it isn't lost if
  it's made again. A staged file is lost even if it's empty.
- A lost link is named like a lost folder, without what it led to. If the need's own folder is lost,
  or its path has no final `/`, nothing inside it is named. Name order is that of the names' bytes.
- A folder that an `erase` need leaves in persistent storage is given as the reason only if nothing
  else fails the need at either start.
- A name can have 255 bytes and a path 4,095, as on Linux. A `link` line whose TARGET has more than
  4,095 bytes, once its quotes are removed, is malformed.
- A line of needs or steps ends with LF or CR LF. It's refused if more words follow a lone CR in a
  comment. A comment may have a zero byte.
- An invisible character is reported before any other mistake in its line, except an invalid escape.
  A backslash before it doesn't make it an escape. Staged names and the command line may have one.
- A byte that isn't UTF-8 is written in a need or a step as itself, and `$'\xff'` is refused. The
  private-use characters U+10FE80 to U+10FEFF have to be written as themselves too, since as
  `$'\U…'` they're taken for such bytes.
- Each area is a separate copy of all that's in its staged folder, even if another area is staged
  inside it or in the same folder, or the build computer has something mounted there.
- If a folder is moved while what's inside it is being read, the survey either reads all of it as it
  was, or stops and names an entry in it.
- A staged folder that the command line names may be a link. No link inside it is followed on the
  build computer.
- A link is shown as made by the first step that made it, and only at a start at which it did. So one
  that's also staged in scratch space has that mark only after a restart. The mark is on a route's
  `link` lines, and not on its `ends at` line.
- What the steps make is gone through in name order among what's staged, as if it were staged too.
- `copy` goes through all that's inside a folder before the folder's next neighbor, and reports the
  first entry that fails. Its route is PATH's, and ends at that entry.
- `copy` copies devices, named pipes and sockets too. The survey doesn't tell those apart, so it
  leaves alone any of them that's in the place of another.
- Following SOURCE makes no folders. If it would follow a link that isn't there after a restart, that's
  the reason at the first start.
- A need that's met shows where its path lands after a restart.
- Hidden entries include folders and links, and are named as they're staged.
- In the report, a backslash is doubled, and control characters and bytes that aren't UTF-8 are
  written as `\xNN`.
