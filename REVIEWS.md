# Reviews

## 2027-01-08, of 4aff4dd

**No bug found.**

Tried on the built program:
- The null device in each kind of area, over a staged device, file or folder, through links, and as
  the path or the source of each step. Link targets of 4,095 and 4,096 bytes.
- Command lines with empty, repeated, linked, piped and non-UTF-8 arguments, and a closed output. One
  area staged inside another, one folder used for three areas, and the report piped back in as needs.
- Lines with CR, a byte order mark, UTF-16, zero bytes, odd quoting, or no final line ending.
- test/kernel.py on 2,000 new seeds, all with devices. The program and the kernel agreed on every one.
  Only the script's last check of variety failed, since no `copy` failed after a restart alone.
- 100,000 links to /dev/null, 100,000 hidden files, 200,000 `link` steps, 10,000 `copy` steps and
  10,000 folder needs took under 2 s each. 2,000 areas took 6 s.

### For the owner to decide
Each of these was seen, and is as README.md or NOTES.md says. The worst are first.

1. **A write to a device that isn't staged can pass.** The survey knows of no run-time device but
   /dev/null, and takes any other name in /dev for a new file. With an empty scratch area at /dev,
   `erase /dev/mmcblk0p3` (a disk) is `ok … (scratch)`, and so is a link to it. With a persistent root,
   `survive /dev/zero`, `survive /dev/shm/r.db mkdir`, `survive /run/x` and a log that's linked to
   /dev/stdout all pass. Should a write to a missing name in /dev fail?
2. **`survive` can pass at /dev/null.** With a persistent root and a log that's linked to /dev/null, it
   prints `ok    survive /var/log/a -> /dev/null (persistent)` if an ordinary file is staged there, or
   if only the step `folder /dev` makes /dev. If the real kiosk has the device, the log is lost.
3. **`survive` departs from the ticket.** The ticket says that a path which ends at the null device
   meets its need, and that a link to it fails no folder. With /data/log linked there, both
   `survive /data/log` and `survive /data/` fail. That's the safe answer, and the open question in
   NOTES.md. But engineers still have to drop or weaken that folder's need, which the ticket set out
   to end.
4. **A pattern without `*` or `?` is taken as one name.** With /tmp/scan linked to persistent storage,
   `erase /tmp/scan` fails, but `erase /tmp/sca[n]`, `erase /tmp/{scan,x}` and `erase /tmp/$NAME` pass.
5. **Saving by renaming isn't seen.** `erase /data/hist` passes if that's a link to /dev/null or to
   scratch space. An application that saves by renaming would leave the data in /data.
6. **An empty file of steps is accepted,** though an empty file of needs isn't. With the step
   `link /run/scans /data`, `erase /run/scans/p.jpg mkdir` fails. If the script that writes the steps
   leaves the file empty, it passes with no warning. One pipe that's named for both files also gives
   no steps, as in `--startup /dev/stdin /dev/stdin`.
7. **A need can change without reaching /dev/null.** With /dev empty and read-only, the step
   `copy /run/dev /dev` copies the null device as an ordinary one, so `erase /run/` fails.
8. **Each folder need goes through its folder anew.** 1,000 needs whose folders all link to one tree of
   170,000 entries took 42 s, and 100 took 5 s.

## 2027-01-08, of 3916311

**No bug found.** This review looked where the one above didn't.

Tried on the built program:
- All 24 cases in examples.jsonl and ticket.jsonl.
- test/kernel.py, changed to give a persistent or a scratch root and 25 steps, on 2,000 new seeds. As
  committed, it only tries a read-only root. The program and the kernel agreed on every one.
- 1,060 staged names of odd bytes, each quoted by bash, GNU printf and Python. Each need found its
  name or was refused, except for the private-use characters that NOTES.md names.
- SIGINT, SIGTERM, SIGHUP and SIGSTOP throughout a survey, and the first two while needs were being
  piped in. Input and output pipes that stall for 70 s, steps from a named pipe, and only 4 to 16
  open files. None gave a false pass or a short report.
- Folders that can't be listed or entered, `..` after a link on the command line, options in other
  orders and spellings, a staged block device and socket, and hidden files under nested points.
- 300,000 failing links in a folder, 500 folders that all link to each other, a loop of 20,000 links,
  a copy of 131,000 folders and a 50 MB line took under 5 s each. Only unlikely depths were costly:
  100 `mkdir` needs that are 2,000 folders deep took 19 s, and 10 such steps took 1.6 GB.

### For the owner to decide
These are in addition to the eight above. Each was seen, and is as README.md or NOTES.md says. The
worst are first. Scratch space is at /tmp, and persistent storage at /data.

1. **A folder that's renamed during a survey is left out, with no warning.** With scratch/z/leak
   linked to /data, `erase /tmp/` fails. When z was renamed to b while 40,000 other folders were being
   read, it passed, though the link was in scratch space throughout. That could happen if a build is
   still staging files. Should a folder that vanishes stop the survey, as an unreadable one does?
2. **`read` passes for a file whose contents a restart wipes.** With fares.db staged in scratch space
   and the step `file /tmp/fares.db`, both `read /tmp/fares.db` and `read /tmp/` pass. But after a
   restart the step has only made a new file of that name.
3. **A slightly wrong `erase` path passes as a new file.** With /tmp/scan linked to /data/x,
   `erase /tmp/scan` fails, but it passes if a no-break or a zero-width space follows the name. The
   report prints those as they are, so it seems to say that /tmp/scan is erased. It also passes with
   a `;` after it, or if the file is cut short at `erase /tmp/sca`.
4. **A name that's copied from the report may name something else.** `erase /tmp/` reports a leak
   through `/tmp/c\x09d` (a tab), but `erase /tmp/c\x09d` passes, as /tmp/cx09d. So does
   `erase '/tmp/a\\b'` for a leak that's reported through `/tmp/a\\b`.
5. **A link step's TARGET may be an unexpanded variable or a pattern.** After
   `link /tmp/s $DATA_FILE`, `erase /tmp/s` passes, at /tmp/$DATA_FILE. After `link /tmp/db /data/*`,
   `survive /tmp/db` passes, though a PATH with `*` is refused.
6. **A write that modes forbid passes.** `survive /data/app/db` is `ok` when the file is 0444 and its
   folder 0555, though only root could write there.
7. **Needs that can't both be met both pass,** as do `survive /data/db` and
   `survive /data/db/r.db mkdir`, which want a file and a folder in one place.
8. **An ordinary link into /proc fails its folder.** With /etc/mtab linked to /proc/self/mounts, as on
   most systems, `read /etc/` fails. Engineers may drop that need, as they did for /dev/null.
