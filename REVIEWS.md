# Reviews

## 2027-01-08, of 4aff4dd

**No bug found.**

Tried on the built program:
- The null device in each kind of area, over a staged device, file or folder, through links, and as
  the path or the source of each step. Link targets of 4,095 and 4,096 bytes.
- Command lines with empty, repeated, linked, piped and non-UTF-8 arguments, and a closed output. One
  area staged inside another, one folder used for three areas, and the report piped back in as needs.
- Lines with CR, a byte order mark, UTF-16, zero bytes, odd quoting, or no final line ending.
- test/kernel.py on 2,000 new seeds, all with devices. The program and the kernel agreed on every one.
  Only the script's last check of variety failed, since no `copy` failed after a restart alone.
- 100,000 links to /dev/null, 100,000 hidden files, 200,000 `link` steps, 10,000 `copy` steps and
  10,000 folder needs took under 2 s each. 2,000 areas took 6 s.

### For the owner to decide
Each of these was seen, and is as README.md or NOTES.md says. The worst are first.

1. **A write to a device that isn't staged can pass.** The survey knows of no run-time device but
   /dev/null, and takes any other name in /dev for a new file. With an empty scratch area at /dev,
   `erase /dev/mmcblk0p3` (a disk) is `ok … (scratch)`, and so is a link to it. With a persistent root,
   `survive /dev/zero`, `survive /dev/shm/r.db mkdir`, `survive /run/x` and a log that's linked to
   /dev/stdout all pass. Should a write to a missing name in /dev fail?
2. **`survive` can pass at /dev/null.** With a persistent root and a log that's linked to /dev/null, it
   prints `ok    survive /var/log/a -> /dev/null (persistent)` if an ordinary file is staged there, or
   if only the step `folder /dev` makes /dev. If the real kiosk has the device, the log is lost.
3. **`survive` departs from the ticket.** The ticket says that a path which ends at the null device
   meets its need, and that a link to it fails no folder. With /data/log linked there, both
   `survive /data/log` and `survive /data/` fail. That's the safe answer, and the open question in
   NOTES.md. But engineers still have to drop or weaken that folder's need, which the ticket set out
   to end.
4. **A pattern without `*` or `?` is taken as one name.** With /tmp/scan linked to persistent storage,
   `erase /tmp/scan` fails, but `erase /tmp/sca[n]`, `erase /tmp/{scan,x}` and `erase /tmp/$NAME` pass.
5. **Saving by renaming isn't seen.** `erase /data/hist` passes if that's a link to /dev/null or to
   scratch space. An application that saves by renaming would leave the data in /data.
6. **An empty file of steps is accepted,** though an empty file of needs isn't. With the step
   `link /run/scans /data`, `erase /run/scans/p.jpg mkdir` fails. If the script that writes the steps
   leaves the file empty, it passes with no warning. One pipe that's named for both files also gives
   no steps, as in `--startup /dev/stdin /dev/stdin`.
7. **A need can change without reaching /dev/null.** With /dev empty and read-only, the step
   `copy /run/dev /dev` copies the null device as an ordinary one, so `erase /run/` fails.
8. **Each folder need goes through its folder anew.** 1,000 needs whose folders all link to one tree of
   170,000 entries took 42 s, and 100 took 5 s.
