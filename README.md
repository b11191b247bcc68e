# kiosk-survey

Predicts which of a kiosk's writes fail or vanish at restart. Give it the folders in which the
kiosk's areas are staged, where each will be attached, and what the application needs of its paths.
It resolves each path as the running Linux machine would, at the first start and after a restart,
and prints the routes that fail and the files that are hidden beneath attachment points. It only
reads, and doesn't need root.

## Try it

Build it with `stet build`, which writes tmp/main. Then:

```sh
mkdir -p tmp/demo && cd tmp/demo
mkdir -p system/data system/tmp system/var data/spool scratch/session
ln -s /data system/var/lib
ln -s ../data/spool system/var/scans
touch system/data/airports.db

cat > needs <<END
survive /var/lib/receipts.db
erase   /var/scans/passport.jpg
erase   /tmp/session/booking
erase   /tmp/print/ mkdir
END

../main --system system / --persistent data /data --scratch scratch /tmp needs
```

```text
ok    survive /var/lib/receipts.db -> /data/receipts.db (persistent)
FAIL  erase /var/scans/passport.jpg
      at every start: what's written is kept, and has to be erased
        link /var/scans (system) -> ../data/spool
        ends at /data/spool/passport.jpg (persistent)
FAIL  erase /tmp/session/booking
      after a restart: this folder isn't there
        ends at /tmp/session (scratch)
ok    erase /tmp/print/ -> /tmp/print (scratch)

Hidden beneath /data:
  system/data/airports.db

4 needs, 2 failed, 1 hidden entry
```

It exits with 0 if every need is met, with 1 if one isn't or an area can't be attached, and with 2
if the command line or a need is malformed, or something can't be read or printed.

## Areas

`--system` (read-only), `--persistent` and `--scratch` each take a staged folder and an attachment
point, and can be repeated. Areas are attached in the order given, starting with the one at `/`. An
attachment point may be reached through links. It has to be a folder that's there after a restart,
and mustn't cover an earlier area.

## Needs

Each line has a need and an absolute path. Words are quoted as in a shell, and `#` starts a comment.

| Need | At the first start and after a restart, the path has to |
|-|-|
| `survive` | be writable in persistent storage, at the same place both times |
| `erase` | be writable in scratch space |
| `write` | be writable in either |
| `read` | lead to something that's there |

- A file that's written needn't exist yet, but its folder has to. Put `mkdir` after the path if the
  application makes its folders first, as `mkdir -p` does.
- A path that ends in `/` is a folder. Its need then also holds for all that's inside it, so a link
  or an attachment point in there that leads to the wrong storage fails it.

Owners and permissions aren't checked. NOTES.md has the other assumptions.

## What's proved, and what's tested

Proved, for every kiosk and path:
- Following a path always ends, after at most 40 links. It ends below the kiosk's root, with no
  parent step or link left on the way there, and follows only links that the kiosk has at that start.
- After a restart, looking up a place in scratch space finds nothing but the area's own top folder.
- A need passes only if its route ends in the right storage at both starts. So an `erase` path whose
  route ends in persistent storage never passes, and a `survive` path that passes ends at the same
  place both times. A write does pass if its route reaches a file, or a free name for one, in the
  right storage and at the same place both times.
- Each entry that's staged beneath a later attachment point is in the list of hidden ones, and
  looking up a place there finds only what the covering area has.

The compiler checks that only main and the reader of staged folders do any input or output. At run
time, the program can only read what its command line names, and can't change any file.

Only tested:
- That a route is the one that Linux takes. test/kernel.py makes the writes for real in 500 random
  kiosks, and compares the verdicts, landing places and hidden files with the kernel's.
- Checking what's inside a folder (and that this ends), choosing where an area is attached, reading
  the staged folders and the needs, the report and the exit codes.

The staged names are held in memory. A million files with a need for each took 3 s and 500 MB.
