# Notes

## Rules that must always hold
1. A path leads where it would on the running kiosk. Absolute links and parent steps stay inside the
   kiosk, and never reach the build computer.
2. An `erase` need, which is for temporary passenger data, never passes if it would leave anything
   in persistent storage, even a folder. That holds whether the links on its way were staged, made
   by a step or copied. The null device isn't storage, whatever area /dev is in.
3. A path that has to survive never passes if its write fails, is wiped, or can't be found by the
   same path after a restart.
4. Nothing that's staged in scratch space is there after a restart, unless a startup step makes it
   again. Even then, a file is only a new one of that name, so `read` never passes by way of it.
5. If a folder passes `read`, everything that can be opened by going down from it at the first start
   is still there after a restart.
6. No write passes in /dev, except at the null device or in scratch space at /dev/shm. Only
   /dev/null can be the null device, so a write to any other device, pipe or socket fails wherever
   it is, even one that's named null or was copied from it.
7. Every file beneath an attachment point is listed as hidden, and no path leads to one.
8. A startup step never changes or replaces what's already there, and never makes anything in a
   read-only area. If the steps succeed, all that they make is there at every start, at the same
   place.
9. A survey never passes without checking at least one need.
10. The survey always ends, whatever loops the links make. Neither it nor a step changes anything on
    the build computer.

## Other rules
These are the rules that neither SPEC.md nor README.md gives.

### Which problem is reported
- The needs are read first, then the steps, and then the staged folders. The first that can't be
  used is the one that's reported.
- If any staged folder can't be read, there's no report, even if no path goes through it or an area
  can't be attached.
- Otherwise, if an area can't be attached, only that is reported, since the kiosk wouldn't start as
  planned.
- A folder that an `erase` need leaves in persistent storage is given as the reason only if nothing
  else fails the need at either start.
- A path that's blocked in /dev keeps that reason. If a need's folder has /dev in it, /dev is named
  without its contents.

### Lines of needs and steps
- A line ends with LF or CR LF. It's refused if more words follow a lone CR in a comment. A comment
  may have a zero byte.
- An invisible character is reported before any other mistake in its line, except an invalid escape.
  A backslash before it doesn't make it an escape. Staged names and the command line may have one.
- A byte that isn't UTF-8 is written as itself, and `$'\xff'` is refused. The private-use characters
  U+10FE80 to U+10FEFF have to be written as themselves too, since as `$'\U…'` they're taken for
  such bytes.
- A `link` line's TARGET is measured once its quotes are removed, and one that's too long makes the
  line malformed.

### Staged folders
- Each area is a separate copy of all that's in its staged folder, even if another area is staged
  inside it or in the same folder, or the build computer has something mounted there.
- A staged folder that the command line names may be a link. No link inside it is followed on the
  build computer.
- If a folder is moved while what's inside it is being read, the survey either reads all of it as it
  was, or stops and names an entry in it.

### Judging a need
- An entry inside a need's folder is followed from its own folder, so the links on the way to that
  folder don't count toward its limit of 40.
- A device, a named pipe or a socket has no contents, so like a folder or a link it isn't lost if
  it's made again. A staged file is lost even if it's empty.
- Each place in /dev/shm goes by its own area, so scratch space that's attached further down counts.
- Whether there's a null device is settled after the last area is attached and before the first
  step. So a /dev that only a step makes has none, and nor does the route of an area that can't be
  attached.
- Ending at the null device doesn't excuse the way there. A link to it that a restart wipes fails
  `read` of its folder, and `erase` fails if its `mkdir` leaves a folder in persistent storage.

### Startup steps
- What the steps make is gone through in name order among what's staged, as if it were staged too.
- `copy` goes through all that's inside a folder before the folder's next neighbor, and reports the
  first entry that fails. Its route is PATH's, and ends at that entry.
- `copy` copies devices, named pipes and sockets too. The survey doesn't tell those apart, so it
  leaves alone any of them that's in the place of another.
- Following SOURCE makes no folders. If it would follow a link that isn't there after a restart,
  that's the reason at the first start.

### The report
- A need that's met shows where its path lands after a restart.
- A lost link is named like a lost folder, without what it led to. If the need's own folder is lost,
  or its path has no final `/`, nothing inside it is named. Name order is that of the names' bytes.
- A link is shown as made by the first step that made it, and only at a start at which it did. So
  one that's also staged in scratch space has that mark only after a restart. The mark is on a
  route's `link` lines, and not on its `ends at` line.
- Hidden entries include folders and links, and are named as they're staged.
- A backslash is doubled, and control characters and bytes that aren't UTF-8 are written as `\xNN`.
