# kiosk-survey

Predicts which of a kiosk's writes fail or vanish at restart. Give it the folders in which the
kiosk's areas are staged, where each will be attached, and what the application needs of its paths.
It resolves each path as the running Linux machine would, at the first start and after a restart,
and prints the routes that fail and the files that are hidden beneath attachment points. It only
reads, and doesn't need root.

## Try it

Build it with `stet build`, which writes tmp/main. Then:

```sh
mkdir -p tmp/demo && cd tmp/demo
mkdir -p system/data system/tmp system/var data/spool scratch/session
ln -s /data system/var/lib
ln -s ../data/spool system/var/scans
touch system/data/airports.db

cat > needs <<END
survive /var/lib/receipts.db
erase   /var/scans/passport.jpg
erase   /tmp/session/booking
erase   /tmp/print/ mkdir
END

../main --system system / --persistent data /data --scratch scratch /tmp needs
```

```text
ok    survive /var/lib/receipts.db -> /data/receipts.db (persistent)
FAIL  erase /var/scans/passport.jpg
      at every start: what's written is kept, and has to be erased
        link /var/scans (system) -> ../data/spool
        ends at /data/spool/passport.jpg (persistent)
FAIL  erase /tmp/session/booking
      after a restart: this folder isn't there
        ends at /tmp/session (scratch)
ok    erase /tmp/print/ -> /tmp/print (scratch)

Hidden beneath /data:
  system/data/airports.db

4 needs, 2 failed, 1 hidden entry
```

It exits with 0 if every need is met, with 1 if one isn't, an area can't be attached or a startup
step fails, and with 2 if the command line, a need or a step is malformed, a file of needs or steps
has none, or something can't be read or printed. To list only the hidden files, give one need.

## Areas

`--system` (read-only), `--persistent` and `--scratch` each take a staged folder and an attachment
point, and can be repeated. Areas are attached in the order given, starting with the one at `/`. An
attachment point may be reached through links. It has to be a folder that's there after a restart,
and mustn't cover an earlier area.

Finish staging before you survey. A staged folder or link that's gone between being listed and being
read stops the survey with exit code 2 and no report. Other changes during a survey may go unseen.

## Needs

Each line has a need and an absolute path. Words are quoted as in a shell, and `#` starts a comment.

| Need | At the first start and after a restart, the path has to |
|-|-|
| `survive` | be writable in persistent storage, at the same place both times |
| `erase` | be writable in scratch space |
| `write` | be writable in either |
| `read` | lead to something that's there |

- A file that's written needn't exist yet, but its folder has to. Put `mkdir` after the path if the
  application makes its folders first, as `mkdir -p` does.
- A path that has `*` or `?` in it is refused, quoted or not, so give its folder a need instead. Every
  other character, such as `$` or `[`, is taken as written. Comments, staged names, links' targets
  and the command line may have `*` and `?`.
- A line is refused if, outside its comment, it has an invisible character, quoted or not: U+00A0,
  U+00AD, U+2000 to U+200F, U+2028 to U+202F, U+205F to U+206F, U+3000 or U+FEFF. For a name that
  really has one, write an escape, as in `$'/run/a\u00a0b'`. A file may begin with a byte order mark.
  Any other slip in a path is taken for another name, so `erase /tmp/sca` says nothing of /tmp/scan.
- A path that ends in `/` is a folder, and any other path fails if it leads to one, even for `read`.
- A folder's need also holds for all that's inside it at each start, so a link or an attachment point
  in there that leads to the wrong storage fails it.
- `read` fails after a restart for a file that's staged in scratch space, or a link to one, even if a
  `file` or `copy` step makes its name again. Contents aren't compared, so the cure is not to stage
  the file there.
- For `read`, all that's inside the folder at the first start also has to be there after a restart,
  at any depth, and through links and attachment points. So `read /tmp/` fails if a file is staged in
  that scratch space, or anything else that no startup step makes again. Each lost entry is named, in
  name order within its folder, and a lost folder is named without its contents. The other needs may
  lose their staged files.
- `erase` also fails at any start at which its `mkdir` makes a folder in persistent storage, as in
  `erase /data/ABC123/../../tmp/scan mkdir`. Passing through a folder that's already there is fine.
- A write to a device, a named pipe or a socket that's staged or copied fails, except as "The null
  device" says.
- Linux adds its own devices to /dev at run time. So `survive`, `erase` and `write` fail if the path,
  or anything inside its folder, ends at /dev or anywhere in it, whatever is there. The exceptions
  are the null device, and /dev/shm with all that's inside it, where that's scratch space.
- That rule goes by where a path ends. If /dev is a link to opt/dev, `write /dev/sda` is judged at
  /opt/dev/sda like any other file. And `write /dev/new/../../data/a mkdir` may pass, though it makes
  a folder in /dev on its way.
- A write follows a link in its last name, since a need doesn't say how the application saves. An
  application that saves by renaming replaces the link instead, so its file's folder should have a
  need too.

Owners and permissions aren't checked. NOTES.md has the other assumptions.

## The null device

If, once the areas are attached, /dev is itself a folder that's there after a restart, the kiosk has
the null device at /dev/null at every start, in any area. It takes the place of a device, a pipe or a
socket. But if a file, a folder or a link is there at the first start, that stays, and there's no
null device.

- A path that ends there, directly or through links, meets `erase`, `write` and `read` at that start.
  It's shown as in `ok    write /data/debug.log -> /dev/null (null device)`.
- It fails `survive`, since what's written is thrown away.
- A link to it is judged in the same way inside a need's folder, so it fails `survive` of that folder.
- It isn't a folder, so a path that goes on past it, or ends in `/`, fails.
- To a startup step it's a device like any other, and a copy of it isn't the null device.

## Startup steps

`--startup FILE`, given once at most, says what the kiosk makes at each start. The steps run in order
after the areas are attached, and the needs are judged on the kiosk as they leave it. Nothing is
really made. Each line is a step, quoted and commented as a need is. A file with no steps is refused,
so leave the option out if there are none.

| Step | Makes |
|-|-|
| `folder PATH` | a folder, as `mkdir -p` does |
| `file PATH` | a file, following a link in the last name as a write does |
| `link PATH TARGET` | a link, without following the last name. TARGET may be relative, and needn't exist |
| `copy PATH SOURCE` | the folder PATH, and in it each entry of SOURCE, at any depth and in name order. Links are copied as written, and no link inside either folder is followed |

PATH and SOURCE are written as a need's path is, but a `file` or `link` PATH can't end in `/`.
TARGET can have 4,095 bytes at most. Every step makes its path's missing folders, and leaves alone
what's already there if it's what the step would make. A step fails if, at either start:
- SOURCE isn't a folder that's wholly in one read-only area. That's checked before PATH.
- Its path is blocked, or it would make something in a read-only area.
- Something else is in the place of a file, a link or a copied entry.
- It would follow a link that's staged in scratch space and that no earlier step makes again.

Only the first step that fails is reported, and then no needs are checked. A route shows which step
made a link, as in `link /run/scans (scratch, made by steps:2) -> /data/spool`.

## What's proved, and what's tested

The proofs are against a model of path resolution (src/model.stet) and a definition of when a need
is met and what a step does (src/meaning.stet), which call none of the program's code. Except under
"Wildcards" and "Targets", they start from the staged names, the steps and the needs as they've been
read into memory.

The kiosk in these rules has only what's staged, what the steps make, and the null device. Anything
else that Linux provides in /dev, /proc, /sys or /run is unknown to it. So `survive /proc/x mkdir` passes
if the root is persistent and nothing is attached there.

Proved, for every kiosk, path, step and need:
- **Routes.** A path ends where the model says, at the start that was asked for. So an absolute link
  starts again from the kiosk's root, any other link from its own folder, and the root is its own
  parent. Following a path always ends, after at most 40 links, and follows only links that the
  kiosk has at that start.
- **`mkdir`** makes a folder only for a step or if the need says so, and never in a read-only area or over
  something that's there.
- **Verdicts.** A need passes if it's met as "Needs" and "The null device" above say, and only then.
  So an `erase` path that lands in persistent storage, or makes a folder there on the way, never
  passes. A `survive` path that passes lands at the same place in persistent storage at both starts.
  A `read` path that passes never opens a file that's staged in scratch space, at either start.
  Checking a need always ends, whatever loops links make.
- **Folders.** These hold for every path that goes down from the folder, whatever links it meets,
  unless the path has `..` in it or makes further folders as it goes.
  - If the folder passes `erase`, the path fails, lands in scratch space or ends at the null device.
  - If it passes `survive`, the path fails or lands in persistent storage.
  - If it passes either of those or `write`, a path that doesn't fail lands in /dev only at the null
    device or in scratch space at /dev/shm. It can still make the name /dev, if the kiosk has none.
  - If it passes `read`, whatever the path opens at the first start, it also opens after a restart,
    and that's never a file that's staged in scratch space.
- **Devices.** No write passes if its path ends in /dev, except at the null device or in scratch
  space at /dev/shm.
- **The null device** is provided just when its section says, and no step makes one or takes it away.
  A `survive` path that ends there never passes, and nor does a write to any other device, pipe or
  socket that's staged or copied.
- **Other needs.** The null device doesn't change the verdict or landing place of a need whose path
  and folder never reach /dev/null, so long as the steps do the same with it as without it. They may
  not: `copy /run/dev /dev` copies it as an ordinary device, which fails `erase /run/`.
- **Steps.** A step succeeds just when "Startup steps" above says that it does at both starts, and
  each start then gains what the step asks for and nothing else. The steps never change or replace
  what's there, and make nothing in a read-only area. All that they make is there at every start, at
  the same place. Running them always ends, and no need is checked unless they've all succeeded.
- **What steps make** counts in all of these rules, like what's staged. So an `erase` path never
  passes if a link that a step made or copied takes it to persistent storage.
- **Restarts.** What's staged in scratch space doesn't affect where a path leads after a restart, or
  whether its need is met then, so long as the steps make the same things. There are two exceptions:
  it can fail `read` of a folder or of a file that's staged there, and a file, a folder or a link
  that's staged at /dev/null leaves the kiosk with no null device.
- **Attaching.** An area is attached just when its point leads to a folder after a restart and
  covers no earlier area. It's attached at that folder, which is the same at the first start. A later
  area can still hide a link on the way there.
- **Hidden files.** The list has every entry that's staged beneath a later attachment point, and
  nothing else. Looking up a place there finds only what the covering area has or a step made, or
  the null device. Neither that nor the steps change what's staged.
- **Wildcards.** No need that's read from the file has `*` or `?` in its path. That such a line is
  refused, and not skipped, is only tested.
- **Targets.** No `link` step that's read from the file has a TARGET of more than 4,095 bytes. That
  such a line is refused, and a shorter one isn't, is only tested.
- **No steps.** Once a file of steps has been read, no survey is made unless it gave at least one.
- **The outcome.** Once it has accepted its command line, the program exits with 0 only if it read at
  least one need, and every need that it read is met on the kiosk that it assembled. A pass is worded
  as `ok`, and a failure as `FAIL`.

The compiler checks that only main and the reader of staged folders do any input or output, and that
they change no file. At run time, the program can only read what its command line names.

Only tested:
- That the model is what Linux does. test/kernel.py makes the writes for real in 800 random kiosks,
  before and after it runs random steps in them. It compares the steps that fail, and the verdicts,
  landing places, lost entries and hidden files, with the kernel's. It also tries both sides of the
  limits on links, names and paths. Named pipes stand in for devices, and it applies the
  rules on /dev itself. It's skipped on a kernel older than 5.6.
- Reading the staged folders, the steps, the needs and the command line, attaching each option's
  folder in order as the right kind of area, and then providing the null device and running the
  file's steps in order on the kiosk whose needs are checked.
- That a folder which is renamed or removed during a survey stops it, unless the report is that of
  the files just before or just after. The change is tried before each of the survey's file
  operations, on a simulated disk.
- That a line with an invisible character outside its comment is refused, and no other line is.
- That the report prints every need with its own verdict and landing place, and every hidden entry,
  and that the program does exit with 0 when every need is met.
- Which fault and which start a failure is reported with, the order of a route's links, which step
  a link is shown with, which of a copy's entries is reported, which lost entries are named and in
  what order, that no hidden entry is listed twice, the rest of the report's wording, and the other
  rules on exit codes.

The staged names are held in memory. A million files with a need for each took 3 s and 500 MB.
Copying a million files in a step took about the same.
