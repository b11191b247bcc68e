#!/usr/bin/env python3
"""Compares the built program, $PROGRAM, with Linux itself on random kiosks.

Each kiosk is copied into two plain folders, one for each start. The writes are then really made
there, by openat2 with RESOLVE_IN_ROOT, which has the kernel treat that folder as /. Each kiosk is
then given startup steps, which are really run, and is compared again. Making a device takes
root, so a named pipe stands in for each, including the null device.
"""
import contextlib, ctypes, errno, itertools, multiprocessing, os, random, re, shutil, stat, struct, subprocess, sys
from collections import Counter
from typing import NamedTuple

SYS_OPENAT2, RESOLVE_IN_ROOT = 437, 0x10
FOLDER = os.O_PATH | os.O_DIRECTORY
STARTS = ["first", "restart"]
STORAGES = ["system", "persistent", "scratch"]
NEED_KINDS = ["survive", "erase", "write", "read"]
ACTIONS = ["folder", "file", "link", "copy"]
WRITABLE_IN = {"survive": ["persistent"], "erase": ["scratch"], "write": ["persistent", "scratch"]}
libc = ctypes.CDLL(None, use_errno=True)


def land(root, path, flags=os.O_PATH):
    """Opens a path with `root` as /, and returns where it landed, or None if the kernel refused."""
    how = struct.pack("QQQ", flags, 0o644 if flags & os.O_CREAT else 0, RESOLVE_IN_ROOT)
    top = os.open(root, FOLDER)
    while True:
        fd = libc.syscall(SYS_OPENAT2, top, path.encode(), how, ctypes.c_size_t(len(how)))
        code = ctypes.get_errno()
        if fd >= 0 or code != errno.EAGAIN:  # A rename anywhere on the machine can cause that.
            break
    os.close(top)
    if fd < 0:
        if code not in (errno.ENOENT, errno.ENOTDIR, errno.EISDIR, errno.ELOOP, errno.ENAMETOOLONG):
            raise OSError(code, os.strerror(code), path)
        return None
    landed = os.readlink(f"/proc/self/fd/{fd}")
    os.close(fd)
    return landed[len(os.path.realpath(root)):] or "/"


def is_within(place, point):
    return place == point or place.startswith(point.rstrip("/") + "/")


def entry_at(path):
    if os.path.islink(path):
        return "-> " + os.readlink(path)
    if os.path.exists(path):
        return {stat.S_IFDIR: "folder", stat.S_IFREG: "file", stat.S_IFIFO: "device"}[stat.S_IFMT(os.stat(path).st_mode)]


def copy_leaf(source, path):
    if entry_at(source) == "device":
        os.mkfifo(path)
    else:
        shutil.copyfile(source, path)


def is_emptied(place):
    """Only staged files have contents here, so this tells one from a new file with its name."""
    is_file = all(entry_at(start + place) == "file" for start in STARTS)
    return is_file and os.path.getsize("first" + place) > os.path.getsize("restart" + place)


def entries_below(top):
    """Lists each folder before its contents, and follows no link."""
    for entry in os.scandir(top):
        yield entry.name
        if entry.is_dir(follow_symlinks=False):
            yield from (f"{entry.name}/{below}" for below in entries_below(entry.path))


def relink(link, target):
    os.remove(link)
    os.symlink(target, link)


class Kiosk:
    def __init__(self):
        self.areas, self.hidden = {}, []  # An area is its storage and its folder, by its point.
        self.staged_links = []  # These are the ones in scratch space.
        self.null_device = None
        for start in STARTS:
            os.mkdir(start)

    def point_above(self, place):
        return max((point for point in self.areas if is_within(place, point)), key=len)

    def storage(self, place):
        return self.areas[self.point_above(place)][0]

    def resolve_point(self, path):
        place = land("restart", path, FOLDER)
        return place if place and not any(is_within(point, place) for point in self.areas) else None

    def attach(self, storage, staged, place):
        for folder, folders, files in os.walk("first" + place):
            for name in folders + files:
                hidden = os.path.join(folder[len("first"):], name)
                point = self.point_above(hidden)
                self.hidden.append(f"{self.areas[point][1]}/{os.path.relpath(hidden, point)}")
        for start in STARTS:
            shutil.rmtree(start + place)
            if (start, storage) == ("restart", "scratch"):
                os.mkdir(start + place)
            else:
                shutil.copytree(staged, start + place, symlinks=True, copy_function=copy_leaf)
        self.areas[place] = (storage, staged)
        if storage == "scratch":
            links = [it for it in entries_below(staged) if os.path.islink(f"{staged}/{it}")]
            self.staged_links += [os.path.join(place, link) for link in links]

    def provide_null_device(self):
        if entry_at("restart/dev") == "folder" and entry_at("first/dev/null") in [None, "device"]:
            self.null_device = "/dev/null"
            for start in STARTS:
                if not entry_at(f"{start}/dev/null"):
                    os.mkfifo(f"{start}/dev/null")

    def use(self, start, kind, path, is_folder):
        """Reads or writes a path, and returns where that landed if it meets the need."""
        place = land(start, path)
        if place is None and kind != "read" and not is_folder:
            place = land(start, path, os.O_WRONLY | os.O_CREAT)
            if place:
                os.remove(start + place)
        if place and os.path.isdir(start + place) == is_folder:
            if kind != "read" and entry_at(start + place) == "device":
                return place if place == self.null_device and kind != "survive" else None
            return place if kind == "read" or self.storage(place) in WRITABLE_IN[kind] else None

    def may_be_device(self, place):
        is_shared_memory = is_within(place, "/dev/shm") and self.storage(place) == "scratch"
        return is_within(place, "/dev") and place != self.null_device and not is_shared_memory

    def meet(self, start, kind, path, is_folder):
        """Like `use`, with the rules that hold for a need but not for a step."""
        place = self.use(start, kind, path, is_folder)
        if kind == "read":
            return None if place and start == "restart" and is_emptied(place) else place
        return None if place and self.may_be_device(place) else place

    def contents_pass(self, start, kind, folder, seen):
        seen.add(folder)
        for name in os.listdir(start + folder):
            path = os.path.join(folder, name)
            is_folder = land(start, path, FOLDER) is not None
            place = self.meet(start, kind, path, is_folder)
            if not place:
                return False
            if is_folder and place not in seen and not self.contents_pass(start, kind, place, seen):
                return False
        return True

    def lost_entries(self, path, seen):
        """Lists what a restart takes from a folder, at any depth, but not from one that's lost too."""
        folder, lost = land("first", path, FOLDER), []
        if folder and folder not in seen and land("restart", path, FOLDER):
            seen.add(folder)
            for name in os.listdir("first" + folder):
                entry = os.path.join(folder, name)
                is_kept = os.path.lexists("restart" + entry) and not is_emptied(entry)
                lost += self.lost_entries(entry, seen) if is_kept else [entry]
        return lost

    def losses(self, kind, path):
        return self.lost_entries(path, set()) if kind == "read" and path.endswith("/") else []

    def make_folders(self, start, path):
        names, made = path.split("/"), []
        for depth in range(1, len(names) - 1):
            parent = land(start, "/".join(names[:depth]) + "/", FOLDER)
            if parent and self.storage(parent) != "system":
                folder = os.path.join(start + parent, names[depth])
                if not os.path.lexists(folder):
                    os.mkdir(folder)
                    made.append(folder)
        return made

    def try_need(self, start, kind, path, makes_folders):
        """Returns where the path landed if that meets the need, and whether it made a lasting folder."""
        made = self.make_folders(start, path) if makes_folders else []
        place = self.meet(start, kind, path, path.endswith("/"))
        for folder in reversed(made):
            os.rmdir(folder)
        if place and os.path.isdir(start + place) and not self.contents_pass(start, kind, place, set()):
            place = None
        return place, any(self.storage(folder[len(start):]) == "persistent" for folder in made)

    def verdict(self, kind, path, makes_folders):
        """Returns the landing place if the need is met, and otherwise the starts that fail."""
        (first, restart), leaves = zip(*(self.try_need(start, kind, path, makes_folders) for start in STARTS))
        if self.losses(kind, path):
            restart = None
        if not (first and restart):
            return [start for start, place in zip(STARTS, (first, restart)) if not place]
        if kind == "survive" and first != restart:
            return ["restart"]
        if kind == "erase" and any(leaves):
            return [start for start, is_left in zip(STARTS, leaves) if is_left]
        return f"{restart} ({'null device' if restart == self.null_device else self.storage(restart)})"

    @contextlib.contextmanager
    def without_wiped_links(self, start):
        """Turns each link that a restart wipes into a loop, so that the kernel won't follow it."""
        wiped = [link for link in self.staged_links if not os.path.lexists("restart" + link)]
        targets = {start + link: os.readlink(start + link) for link in wiped if start == "first"}
        for link in targets:
            relink(link, os.path.basename(link))
        yield
        for link, target in targets.items():
            relink(link, target)

    def wanted_by(self, start, made, action, path, other=None):
        """Makes a step's folders, and returns the other entries that it needs, or None if it can't."""
        if action == "copy":
            source = land(start, other, FOLDER)
            if not source or self.storage(source) != "system":
                return None
            if any(point != source and is_within(point, source) for point in self.areas):
                return None
        made += self.make_folders(start, path + "/" * (action in ["folder", "copy"]))
        if action == "file":
            place = land(start, path) or self.use(start, "write", path, False)
            return place and {place: "file"}
        if action == "link":
            above, name = path.rsplit("/", 1)
            parent = land(start, above + "/", FOLDER)
            return parent and {os.path.abspath(os.path.join(parent, name)): "-> " + other}
        place = land(start, path, FOLDER)
        copied = entries_below(start + source) if action == "copy" else []
        return place and {os.path.join(place, it): entry_at(f"{start}{source}/{it}") for it in copied}

    def try_step(self, start, made, step):
        with self.without_wiped_links(start):
            wanted = self.wanted_by(start, made, *step)
        for place, entry in (wanted or {}).items():
            if entry_at(start + place) == entry:
                continue
            if entry_at(start + place) or self.storage(place) == "system":
                return False
            if entry == "folder":
                os.mkdir(start + place)
            elif entry == "file":
                os.mknod(start + place)
            elif entry == "device":
                os.mkfifo(start + place)
            else:
                os.symlink(entry.removeprefix("-> "), start + place)
            made.append(start + place)
        return wanted is not None

    def run_step(self, step):
        """Returns the starts at which a step fails. If there are any, it undoes the step."""
        made = []
        failed = [start for start in STARTS if not self.try_step(start, made, step)]
        for path in reversed(made):
            if failed:
                (os.rmdir if entry_at(path) == "folder" else os.remove)(path)
            else:
                place = path[path.index("/"):]
                assert entry_at("first" + place) == entry_at("restart" + place), (step, place)
        return failed


class Family(NamedTuple):
    count: int  # This many of the kiosks are drawn from it.
    names: list  # Paths and staged folders have only these few names, so that they often meet.
    aims_at_dev: bool = False  # Three paths in ten lead into /dev.
    has_writable_root: bool = False


FAMILIES = [
    Family(500, ["a", "b", "c"]),  # These have links across areas, and no devices.
    Family(100, ["a", "dev", "null"], aims_at_dev=True),  # These have the null device, and others.
    Family(200, ["dev", "null", "shm"], aims_at_dev=True, has_writable_root=True),  # These write in /dev.
]
NEEDS_BEFORE_STEPS, STEPS_EACH, NEEDS_AFTER_STEPS = 80, 12, 25


class Draw:
    """Makes every random choice for one kiosk of a family."""

    def __init__(self, family, seed):
        self.family, self.rng = family, random.Random(seed)

    def storages(self):
        """Returns the kinds of five areas, starting with the root's."""
        root = self.rng.choice(["persistent", "persistent", "scratch"]) if self.family.has_writable_root else "system"
        return [root] + self.rng.sample(STORAGES * 2, 4)

    def path(self):
        rng, family = self.rng, self.family
        if family.aims_at_dev and rng.random() < 0.3:
            return rng.choice(["", "../"]) + "dev/" + (rng.choice(family.names) if family.has_writable_root else "null")
        names = family.names * 4 + ["..", "..", ".", ""]
        return "/".join(rng.choices(names, k=rng.choice([1, 1, 1, 2, 2, 3, 5]))) or "."

    def path_in(self, kiosk):
        return self.rng.choice(["", *kiosk.areas]) + "/" + self.path()

    def stage(self, folder, depth=0):
        os.mkdir(folder)
        for name in self.family.names:
            path, roll = f"{folder}/{name}", self.rng.random()
            if name == "null" and self.rng.random() < 0.7:
                if roll < 0.3:
                    os.mkfifo(path)
            elif roll < 0.55 - 0.2 * depth:
                self.stage(path, depth + 1)
            elif roll < 0.8 - 0.2 * depth:
                os.symlink(self.rng.choice(["", "/"]) + self.path(), path)
            elif roll < 0.9 - 0.2 * depth:
                with open(path, "w") as file:
                    file.write("staged")

    def point(self, kiosk):
        """Nearly always returns a point where an area can be attached, or None if it finds none."""
        choices = ["/" + self.path() for _ in range(20)]
        if self.rng.random() < 0.97:
            choices = [choice for choice in choices if kiosk.resolve_point(choice)]
        return choices[0] if choices else None

    def needs(self, kiosk, count):
        needs = []
        for kind in self.rng.choices(NEED_KINDS, k=count):
            path = self.path_in(kiosk) + self.rng.choice(["", "", "/"])
            needs.append((kind, path, kind != "read" and self.rng.random() < 0.4))
        return needs

    def crossing_needs(self, kiosk):
        """Few random needs make a folder in one area and end in another, so these go from each to each."""
        needs = []
        for source, target in itertools.permutations(kiosk.areas, 2):
            out, back = (self.rng.choice(["new", self.path()]) for _ in range(2))
            path = f"{source}/{out}{'/..' * 8}{target}/{back}"
            needs.append((self.rng.choice(["erase", "erase", "survive", "write"]), path, True))
        return needs

    def step(self, kiosk, kept):
        rng = self.rng
        action, path = rng.choice(ACTIONS), self.path_in(kiosk)
        # Most random paths are blocked, so these start from something that's there.
        places = ["/" + it for it in sorted(entries_below("first"))]
        links = [step[1] for step in kept if step[0] == "link"]
        if places and rng.random() < 0.6:
            path = rng.choice(rng.choice([places, links or places])) + rng.choice(["", "/new", "/" + self.path()])
        if action == "folder":
            return action, path
        if action == "copy":
            system = [it for it in places if kiosk.storage(it) == "system" and entry_at("first" + it) != "file"]
            return action, path, rng.choice(system if system and rng.random() < 0.8 else [self.path_in(kiosk)])
        path = path.rstrip("/") or "/."
        if action == "file":
            return action, path
        if kiosk.staged_links and rng.random() < 0.3:
            link = rng.choice(kiosk.staged_links)
            return action, link, os.readlink("first" + link)
        return action, path, rng.choice([self.path(), self.path_in(kiosk), rng.choice(places or ["/"])])


def blocks(report):
    return re.findall(r"^(?:ok|FAIL) .*\n(?:      .*\n)*", report, re.M)


def reported_losses(block):
    reasons = "there's nothing to read|what was staged here is wiped.*"
    return re.findall(rf"after a restart, through (\S+): (?:{reasons})\n +ends at \1 ", block)


def reported_verdicts(report):
    words = {"first": "at the first start", "restart": "after a restart"}
    for block in blocks(report):
        if block.startswith("ok"):
            yield block.strip().split(" -> ")[1]
        else:
            whens = re.findall(r"^      (\w[^:,]*)", block, re.M)
            yield [start for start in STARTS if words[start] in whens or "at every start" in whens]


def survey(arguments, needs):
    with open("needs", "w") as file:
        file.writelines(f"{kind} {path}{' mkdir' * makes}\n" for kind, path, makes in needs)
    return subprocess.run([os.environ["PROGRAM"], *arguments, "needs"], capture_output=True, text=True)


def compare_limits():
    """Random paths are short, so this tries each of Linux's limits from both sides."""
    os.mkdir("area")
    os.symlink(".", "area/here")
    for count in range(1, 42):
        os.symlink(f"chain{count - 1}", f"area/chain{count}")
    os.symlink("./" * 2000, "area/long")
    kiosk = Kiosk()
    kiosk.attach("persistent", "area", "/")

    within = ["/chain40", "/here" * 40 + "/a", "/here" * 20 + "/chain20", "/" + "a" * 255, "/" * 4094 + "a"]
    within.append("/long/long/long/a")  # The limit on a path doesn't count what its links add.
    beyond = ["/chain41", "/here" * 41 + "/a", "/here" * 20 + "/chain21", "/" + "a" * 256, "/" * 4095 + "a"]
    needs = [("survive", path, False) for path in within + beyond]
    expected = [kiosk.verdict(*need) for need in needs]
    assert [verdict == STARTS for verdict in expected] == [False] * len(within) + [True] * len(beyond)
    assert list(reported_verdicts(survey(["--persistent", "area", "/"], needs).stdout)) == expected


def compare_steps(draw, kiosk, arguments, tally):
    """Keeps the steps that succeed, and tries each of the others after those that came before it."""
    kept, with_steps = [], [*arguments, "--startup", "steps"]

    def write_steps(steps):
        with open("steps", "w") as file:
            file.writelines(" ".join(step) + "\n" for step in steps)

    for _ in range(STEPS_EACH):
        step = draw.step(kiosk, kept)
        failed = kiosk.run_step(step)
        tally[f"{step[0]} fails {failed}" if failed else f"{step[0]} ok"] += 1
        if not failed:
            kept.append(step)
            continue
        write_steps([*kept, step])
        run = survey(with_steps, [("read", "/", False)])
        assert run.returncode == 1, (kept, step, run)
        assert run.stdout.startswith(f"FAIL  steps:{len(kept) + 1}: {' '.join(step)}\n"), (kept, step, run)
        assert list(reported_verdicts(run.stdout)) == [failed], (kept, step, failed, run)
        tally["wiped link"] += run.stdout.count("this link isn't there after a restart")

    write_steps(kept)
    needs = draw.needs(kiosk, NEEDS_AFTER_STEPS) + [("read", point + "/", False) for point in kiosk.areas]
    run = survey(with_steps if kept else arguments, needs)
    compare_needs(kiosk, needs, run, tally)
    tally["new file"] += run.stdout.count("a step only makes a new file")
    tally["made links"] += run.stdout.count(", made by steps:")


def assemble(draw):
    """Stages and attaches the areas. Returns the kiosk, the program's options, and whether all were attached."""
    kiosk, arguments, is_attachable = Kiosk(), [], True
    for number, storage in enumerate(draw.storages()):
        staged = f"area{number}"
        draw.stage(staged)
        point = draw.point(kiosk) if kiosk.areas else "/"
        if not point:
            continue
        if place := kiosk.resolve_point(point):
            kiosk.attach(storage, staged, place)
        else:
            is_attachable = False
        arguments += [f"--{storage}", staged, point]
    kiosk.provide_null_device()
    return kiosk, arguments, is_attachable


def compare(draw, tally, step_tally):
    kiosk, arguments, is_attachable = assemble(draw)
    needs = draw.needs(kiosk, NEEDS_BEFORE_STEPS) + draw.crossing_needs(kiosk)
    run = survey(arguments, needs)
    if not is_attachable:
        assert run.returncode == 1 and run.stdout.startswith("FAIL  attach"), run
        tally["can't attach"] += 1
        return

    compare_needs(kiosk, needs, run, tally)
    compare_steps(draw, kiosk, arguments, step_tally)


def compare_needs(kiosk, needs, run, tally):
    expected = [kiosk.verdict(*need) for need in needs]
    for need, verdict, reported in zip(needs, expected, reported_verdicts(run.stdout), strict=True):
        assert reported == verdict, (run.args, need, verdict, reported)
        tally[f"{need[0]} fails {verdict}" if isinstance(verdict, list) else f"{need[0]} ok"] += 1
    for (kind, path, _), block in zip(needs, blocks(run.stdout)):
        # Sorting by folder alone leaves each folder's entries in the report's order.
        lost = sorted(kiosk.losses(kind, path), key=os.path.split)
        assert sorted(reported_losses(block), key=os.path.dirname) == lost, (run.args, block, lost)
        tally["lost"] += len(lost)
    assert run.returncode == any(isinstance(verdict, list) for verdict in expected), run
    hidden = [path.rstrip("/") for path in re.findall(r"^  (area\S+)", run.stdout, re.M)]
    assert sorted(hidden) == sorted(kiosk.hidden), (run.args, hidden, kiosk.hidden)
    tally["hidden"] += len(hidden)
    tally["left behind"] += run.stdout.count("a folder that's made on the way is kept")
    tally["null device"] += run.stdout.count("-> /dev/null (null device)")
    tally["thrown away"] += run.stdout.count("what's written is thrown away")
    tally["other device"] += run.stdout.count("this is a device, a pipe or a socket")
    tally["in /dev"] += run.stdout.count("Linux keeps its devices here")
    tally["shared memory"] += len(re.findall(r"^ok +(?:erase|write) .* -> /dev/shm", run.stdout, re.M))


def compare_seed(seed, family):
    tally, step_tally = Counter(), Counter()
    os.mkdir(f"seed{seed}")
    with contextlib.chdir(f"seed{seed}"):
        try:
            compare(Draw(family, seed), tally, step_tally)
        except AssertionError as difference:
            raise AssertionError(f"seed {seed}: {difference}") from None
    shutil.rmtree(f"seed{seed}")
    return tally, step_tally


try:
    land(".", "/")
except OSError as error:
    with open(os.environ["SKIP_FILE"], "w") as skip:
        skip.write(f"openat2 needs Linux 5.6 or later: {error}")
    sys.exit(0)

compare_limits()

family_of_each = [family for family in FAMILIES for _ in range(family.count)]
with multiprocessing.get_context("fork").Pool(4) as pool:
    tallies = pool.starmap(compare_seed, enumerate(family_of_each), chunksize=1)
tally, step_tally = (sum(each, Counter()) for each in zip(*tallies))

# The kiosks have to be varied enough to mean something.
print(sorted(tally.items()), sorted(step_tally.items()), sep="\n")
assert tally["hidden"] > 100 and tally["can't attach"] > 5
assert tally["lost"] > 100 and tally["left behind"] > 20
assert all(it[end] > 20 for it in [tally, step_tally] for end in ["null device", "thrown away", "other device"])
assert all(it[end] > 20 for it in [tally, step_tally] for end in ["in /dev", "shared memory"])
assert all(tally[f"{kind} ok"] > 50 and tally[f"{kind} fails ['restart']"] > 0 for kind in NEED_KINDS)
assert step_tally["wiped link"] > 50 and step_tally["made links"] > 100 and step_tally["lost"] > 100
assert step_tally["new file"] > 20
for action in ACTIONS:
    assert step_tally[f"{action} ok"] > 50
    assert all(step_tally[f"{action} fails {starts}"] > 0 for starts in [["first"], ["restart"], STARTS])
