# kiosk-survey

An airline kiosk is put together from a read-only system, a persistent data area, and scratch space
that's wiped at each restart. A stray link between those areas can lose the receipts that should be
kept, or keep a passport scan that should be erased.

This program finds such mistakes before the kiosk is built. You give it the folder in which each
area is staged, the point where each will be attached, and what the application needs of its paths.
It follows each path as the running Linux machine would, both at the first start and after a
restart. It then prints the routes that fail, and the files that are hidden beneath attachment
points. It only reads, and it doesn't need root.

## Try it

Run these commands from the top of the project. They build the program as tmp/main, stage a small
kiosk, and survey it.

```sh
stet build
mkdir -p tmp/demo && cd tmp/demo
mkdir -p system/data system/tmp system/var data/spool scratch/session
ln -sfn /data system/var/lib
ln -sfn ../data/spool system/var/scans
touch system/data/airports.db

cat > needs <<END
survive /var/lib/receipts.db
erase   /var/scans/passport.jpg
erase   /tmp/session/booking
erase   /tmp/print/ mkdir
END

../main --system system / --persistent data /data --scratch scratch /tmp needs
```

```text
ok    survive /var/lib/receipts.db -> /data/receipts.db (persistent)
FAIL  erase /var/scans/passport.jpg
      at every start: what's written is kept, and has to be erased
        link /var/scans (system) -> ../data/spool
        ends at /data/spool/passport.jpg (persistent)
FAIL  erase /tmp/session/booking
      after a restart: this folder isn't there
        ends at /tmp/session (scratch)
ok    erase /tmp/print/ -> /tmp/print (scratch)

Hidden beneath /data:
  system/data/airports.db

4 needs, 2 failed, 1 hidden entry
```

The passport scan fails because a link takes it to persistent storage. The booking fails because its
folder is staged in scratch space, and so is gone after a restart.

A real kiosk makes such folders and links each time that it starts, and `--startup` tells the survey
about them. Go on in the same folder. The first of these steps mends the booking, and the second
makes a new leak.

```sh
cat > steps <<END
folder /tmp/session
link   /tmp/print /data/spool
END

../main --system system / --persistent data /data --scratch scratch /tmp --startup steps needs
```

```text
ok    survive /var/lib/receipts.db -> /data/receipts.db (persistent)
FAIL  erase /var/scans/passport.jpg
      at every start: what's written is kept, and has to be erased
        link /var/scans (system) -> ../data/spool
        ends at /data/spool/passport.jpg (persistent)
ok    erase /tmp/session/booking -> /tmp/session/booking (scratch)
FAIL  erase /tmp/print/
      at every start: what's written is kept, and has to be erased
        link /tmp/print (scratch, made by steps:2) -> /data/spool
        ends at /data/spool (persistent)

Hidden beneath /data:
  system/data/airports.db

4 needs, 2 failed, 1 hidden entry
```

## Running a survey

The command line has these options, and then the name of the file of needs.

| Option | What it does |
|-|-|
| `--system FOLDER POINT` | It attaches a read-only area. |
| `--persistent FOLDER POINT` | It attaches an area that survives a restart. |
| `--scratch FOLDER POINT` | It attaches an area that's wiped at each restart. |
| `--startup FILE` | It names the file of startup steps, and can be given once at most. |

You can give any number of areas. They're attached in the order given, starting with the one at `/`.
An attachment point may be reached through links, and it mustn't cover an earlier area. It has to be
a folder that's there after a restart, so no area can be attached inside scratch space.

| Exit code | What it means |
|-|-|
| 0 | Every need is met. Hidden files are listed, but they don't fail a survey. |
| 1 | A need isn't met, an area can't be attached, or a startup step fails. |
| 2 | The command line, a need or a step is malformed, a file of needs or steps has none, or something can't be read or printed. |

A survey always has at least one need, so give it `read /` if you only want the hidden files.

## How a line is written

Each line of the file of needs has `survive`, `erase`, `write` or `read`, and then an absolute path.
A path that ends in `/` names a folder, and any other path names a file. Put `mkdir` after a path
that's written if the application makes its folders first, as `mkdir -p` does.

These rules hold for both the needs and the startup steps:

- Words are quoted as in a shell, and `#` starts a comment. A file may begin with a byte order mark.
- A path that has `*` or `?` in it is refused, quoted or not, so give its folder a need instead.
  Comments, staged names, links' targets and the command line may have those two characters. Every
  other character, such as `$` or `[`, is taken as written.
- A line is refused if it has an invisible character outside its comment, quoted or not. Those are
  U+00A0, U+00AD, U+2000 to U+200F, U+2028 to U+202F, U+205F to U+206F, U+3000 and U+FEFF. For a
  name that really has one, write an escape, as in `$'/run/a\u00a0b'`.

## How a need is judged

| Need | At the first start and after a restart, the path has to |
|-|-|
| `survive` | be writable in persistent storage, at the same place both times |
| `erase` | be writable in scratch space |
| `write` | be writable in either |
| `read` | lead to something that's there |

### Files

A file that's written needn't exist yet, but its folder has to, unless the need says `mkdir`. A
write follows a link in its last name. A path with no final `/` fails if it leads to a folder, even
for `read`.

An `erase` need also fails at any start at which its `mkdir` makes a folder in persistent storage,
as in `erase /data/ABC123/../../tmp/scan mkdir`. It may pass through a folder that's already there.

A `read` need fails after a restart for a file that's staged in scratch space, or for a link to one,
even if a `file` or `copy` step makes its name again. The cure is not to stage the file there.

### Folders

A folder's need also holds for all that's inside it at each start. So the need fails if a link or an
attachment point in there leads to the wrong storage.

For `read`, all that's inside the folder at the first start also has to be there after a restart, at
any depth, and through links and attachment points. So `read /tmp/` fails if a file is staged in
that scratch space, or anything else that no startup step makes again. The report names each lost
entry, in name order within its folder, and it names a lost folder without its contents. The folders
of the other three needs may lose their staged files.

### Devices

A write fails at a device, a named pipe or a socket that's staged or copied. Linux also adds its own
devices to /dev as it runs. So `survive`, `erase` and `write` fail if the path, or anything inside
its folder, ends at /dev or anywhere in it, whatever is there. One exception is /dev/shm with all
that's inside it, where that's scratch space. The other is the null device.

### The null device

The kiosk has the null device at /dev/null if, once the areas are attached, /dev is itself a folder
that's there after a restart. It's there at every start, in any kind of area, and it takes the place
of a staged device, pipe or socket. But if a file, a folder or a link is there at the first start,
that stays, and there's no null device.

- A path that ends there, directly or through links, meets `erase`, `write` and `read` at that
  start. It's shown as in `ok    write /data/debug.log -> /dev/null (null device)`.
- That path fails `survive`, since what's written is thrown away.
- A link to it is judged in the same way inside a need's folder, so it fails `survive` of the
  folder.
- It isn't a folder, so a path fails if it goes on past it or ends in `/`.
- To a startup step it's a device like any other, and a copy of it isn't the null device. So after
  `copy /run/dev /dev`, the need `erase /run/` fails.

## Startup steps

The file that `--startup` names says what the kiosk makes at each start, with one step on each line.
The steps run in order after the areas are attached, and the needs are judged on the kiosk as they
leave it. Nothing is really made. A file with no steps is refused, so leave the option out if there
are none.

| Step | What it makes |
|-|-|
| `folder PATH` | It makes a folder, as `mkdir -p` does. |
| `file PATH` | It makes a file, and follows a link in the last name as a write does. |
| `link PATH TARGET` | It makes a link, and doesn't follow the last name. TARGET may be relative, and needn't exist. |
| `copy PATH SOURCE` | It makes the folder PATH, and in it each entry of SOURCE, at any depth and in name order. Links are copied as written, and no link inside either folder is followed. |

PATH and SOURCE are written as a need's path is, but the PATH of a `file` or a `link` can't end in
`/`. Every step makes its path's missing folders, and leaves alone what's already there if that's
what the step would make. A step fails if one of these is true at either start:

- SOURCE isn't a folder that's wholly in one read-only area. That's checked before PATH.
- Its path is blocked, or it would make something in a read-only area.
- Something else is in the place of a file, a link or a copied entry.
- It would follow a link that's staged in scratch space and that no earlier step makes again.

Only the first step that fails is reported, and then no needs are checked. A route shows which step
made a link, as the second example above does.

## Limits

A survey can differ from the real kiosk in these ways.

- **It doesn't know what Linux provides.** Its kiosk has only what's staged, what the steps make and
  the null device, and nothing else in /dev, /proc, /sys or /run. So `survive /proc/x mkdir` passes
  if the root is persistent and nothing is attached there. You can attach a read-only stand-in at
  /proc, as in `--system proc /proc`. That write then fails, and a link such as /etc/mtab can be
  read if you stage proc/self/mounts for it.
- **The rule on /dev goes by where a path ends.** If /dev is a link to opt/dev, `write /dev/sda` is
  judged at /opt/dev/sda like any other file. A `mkdir` may also pass through /dev, so
  `write /dev/new/../../data/a mkdir` can pass though it makes a folder there.
- **It doesn't look at owners, permissions or files' contents.** A write fails only for where its
  path leads.
- **It doesn't know how the application saves.** One that saves by renaming replaces a link in the
  last name, where the survey follows it. So give such a file's folder a need too.
- **It can't see a slip in a path.** A misspelled path is taken for another name, so
  `erase /tmp/sca` says nothing about /tmp/scan.
- **It judges each need alone, and each start alone.** What a need writes or makes isn't there for
  another need, or for its own path after the restart.
- **It expects staging to be finished.** If a staged folder or link is gone between being listed and
  being read, the survey stops with exit code 2 and no report. Other changes may go unseen.

The limits on size are Linux's own. A path can follow 40 links, a name can have 255 bytes, and a
path or a step's TARGET can have 4,095 bytes. The staged names are held in memory. A million files
with a need for each took about 3 s and 500 MB, and copying them in a step took about the same.

## What's proved

The proofs hold for every kiosk, path, step and need. They compare the program with a model of how
Linux follows a path, and with a definition of when a need is met and what a step does. Neither of
those calls the program's code. The kiosk in the proofs is the one that "Limits" describes. Apart
from the first group below, they start from the staged names, steps and needs as they've been read
into memory.

### Input and outcome

- No need that's read from the file has `*` or `?` in its path, and no `link` step has a TARGET of
  more than 4,095 bytes.
- Once a file of steps has been read, no survey is made unless it gave at least one step.
- Once it has accepted its command line, the program exits with 0 only if it read at least one need,
  and every need that it read is met on the kiosk that it assembled.
- A pass is worded as `ok`, and a failure as `FAIL`.
- The compiler checks that only main and the reader of staged folders do any input or output, and
  that they change no file. As it runs, the program can only read what its command line names.

### Areas and paths

- An area is attached just when its point leads to a folder after a restart and covers no earlier
  area. It's attached at that folder, which is the same at the first start. A later area can still
  hide a link on the way there.
- The list of hidden files has every entry that's staged beneath a later attachment point, and
  nothing else. Looking up a place there finds only what the covering area has, what a step made, or
  the null device. Neither the null device nor the steps change what's staged.
- A path ends where the model says, at the start that was asked for. So an absolute link starts
  again from the kiosk's root, any other link starts from its own folder, and the root is its own
  parent.
- Following a path always ends, after at most 40 links, and follows only links that the kiosk has at
  that start.
- A folder is made only for a step or for a need that says `mkdir`, and never in a read-only area or
  over something that's there.

### Needs

- A need passes just when it's met as "How a need is judged" says. Checking it always ends, whatever
  loops the links make.
- An `erase` path never passes if it lands in persistent storage, or makes a folder there on the
  way.
- A `survive` path that passes lands at the same place in persistent storage at both starts.
- A `read` path that passes never opens a file that's staged in scratch space, at either start.
- No write passes if its path ends in /dev, except at the null device or in scratch space at
  /dev/shm. Nor does one pass at any other device, pipe or socket that's staged or copied.
- The null device is provided just when its section says, and a `survive` path that ends there never
  passes.

If a folder passes, more is proved of every path that goes down from it, whatever links it meets.
This leaves out a path that has `..` in it or makes further folders as it goes.

- For `erase`, the path fails, lands in scratch space or ends at the null device.
- For `survive`, the path fails or lands in persistent storage.
- For those two and `write`, a path that doesn't fail lands in /dev only at the null device or in
  scratch space at /dev/shm. It can still make the name /dev, if the kiosk has none.
- For `read`, whatever the path opens at the first start, it also opens after a restart, and that's
  never a file that's staged in scratch space.

### Steps

- A step succeeds just when "Startup steps" says that it does at both starts. Each start then gains
  what the step asks for, and nothing else.
- The steps never change or replace what's there, make nothing in a read-only area, and can't make a
  null device or take it away. All that they make is there at every start, at the same place.
- Running the steps always ends, and no need is checked unless they've all succeeded.
- What the steps make counts in all of these rules, like what's staged. So an `erase` path never
  passes if a link that a step made or copied takes it to persistent storage.

### What doesn't affect a verdict

- What's staged in scratch space doesn't affect where a path leads after a restart, or whether its
  need is met then, so long as the steps make the same things. There are two exceptions. It can fail
  `read` of a folder, or of a file that's staged there. And a file, a folder or a link that's staged
  at /dev/null leaves the kiosk with no null device.
- The null device doesn't change the verdict or the landing place of a need whose path and folder
  never reach /dev/null, so long as the steps do the same with it as without it. They may not,
  since a `copy` of /dev copies it.

## What's only tested

- That the model is what Linux does is tested against the kernel. test/kernel.py makes the writes
  for real in 800 random kiosks, before and after it runs random steps in them. It compares the
  failing steps, verdicts, landing places, lost entries and hidden files with the program's. It also
  tries both sides of the limits on links, names and paths. Named pipes stand in for devices, and
  the script applies the rules on /dev itself. It's skipped on a kernel older than 5.6.
- Reading the command line, the staged folders, the steps and the needs is only tested. So are
  attaching each option's folder in order as the right kind of area, providing the null device after
  that, and then running the file's steps in order on the kiosk whose needs are checked.
- Tests show that a line with a wildcard in its path or too long a TARGET is refused and not
  skipped, and that a shorter TARGET is accepted. They also show that a line is refused for an
  invisible character just when it has one outside its comment, and that a file with no steps says
  so.
- Tests show that a folder which is renamed or removed during a survey stops it, unless the report
  is that of the files just before or just after. The change is tried before each of the survey's
  file operations, on a simulated disk.
- Tests show that the report has every need with its own verdict and landing place, and every hidden
  entry just once, and that the program does exit with 0 when every need is met.
- The rest of the report is only tested, and so are the other exit codes. That includes which fault
  and which start a failure is given with, the order of a route's links, which step a link is shown
  with, which of a copy's entries is reported, and which lost entries are named and in what order.

## Working on the program

`stet prove --thorough` checks the proofs, and `stet test --thorough --scripts` runs all the tests.
NOTES.md has the rules that must always hold, and the finer rules that aren't given here.

| Where | What's there |
|-|-|
| src/main.stet | It reads the input and runs the survey, so start here. A function's claims are at its top. |
| src/model.stet, src/meaning.stet | These are the model and the definitions that the claims use. |
| src/harms.stet | It proves what must never happen on a kiosk that passes. |
| src/independence.stet | It proves what doesn't affect a verdict. |
| src/proofs/ | It has the lemmas. Each file begins by saying what they're for. |
| src/surveys/ | It has the tests of whole surveys, with a file for each subject. |
| test/ | Its scripts run the built program on real folders. |
