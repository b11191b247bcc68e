#!/usr/bin/env python3
"""Compares the built program, $PROGRAM, with Linux itself on random kiosks.

Each kiosk is copied into two plain folders, one for each start. The writes are then really made
there, by openat2 with RESOLVE_IN_ROOT, which has the kernel treat that folder as /. Each kiosk is
then given startup steps, which are really run, and is compared again. Making a device takes
root, so a named pipe stands in for each, including the null device.

In order, this has: `Kiosk`, which asks the kernel; `FAMILIES` and `Draw`, which say what's drawn;
the readers of the program's report; the comparisons; and `check_variety`.
"""
import contextlib, ctypes, errno, itertools, multiprocessing, os, random, re, shutil, stat, struct, subprocess, sys
from dataclasses import dataclass, field

SYS_OPENAT2, RESOLVE_IN_ROOT = 437, 0x10
FOLDER = os.O_PATH | os.O_DIRECTORY
STARTS = ["first", "restart"]
STORAGES = ["system", "persistent", "scratch"]
NEED_KINDS = ["survive", "erase", "write", "read"]
ACTIONS = ["folder", "file", "link", "copy"]
WRITABLE_IN = {"survive": ["persistent"], "erase": ["scratch"], "write": ["persistent", "scratch"]}
libc = ctypes.CDLL(None, use_errno=True)


def land(root, path, flags=os.O_PATH):
    """Opens a path with `root` as /, and returns where it landed, or None if the kernel refused."""
    how = struct.pack("QQQ", flags, 0o644 if flags & os.O_CREAT else 0, RESOLVE_IN_ROOT)
    top = os.open(root, FOLDER)
    while True:
        fd = libc.syscall(SYS_OPENAT2, top, path.encode(), how, ctypes.c_size_t(len(how)))
        code = ctypes.get_errno()
        if fd >= 0 or code != errno.EAGAIN:  # A rename anywhere on the machine can cause that.
            break
    os.close(top)
    if fd < 0:
        if code not in (errno.ENOENT, errno.ENOTDIR, errno.EISDIR, errno.ELOOP, errno.ENAMETOOLONG):
            raise OSError(code, os.strerror(code), path)
        return None
    landed = os.readlink(f"/proc/self/fd/{fd}")
    os.close(fd)
    return landed[len(os.path.realpath(root)):] or "/"


def is_within(place, point):
    return place == point or place.startswith(point.rstrip("/") + "/")


def entry_at(path):
    if os.path.islink(path):
        return "-> " + os.readlink(path)
    if os.path.exists(path):
        return {stat.S_IFDIR: "folder", stat.S_IFREG: "file", stat.S_IFIFO: "device"}[stat.S_IFMT(os.stat(path).st_mode)]


def copy_leaf(source, path):
    if entry_at(source) == "device":
        os.mkfifo(path)
    else:
        shutil.copyfile(source, path)


def is_emptied(place):
    """Only staged files have contents here, so this tells one from a new file with its name."""
    is_file = all(entry_at(start + place) == "file" for start in STARTS)
    return is_file and os.path.getsize("first" + place) > os.path.getsize("restart" + place)


def entries_below(top):
    """Lists each folder before its contents, and follows no link."""
    for entry in os.scandir(top):
        yield entry.name
        if entry.is_dir(follow_symlinks=False):
            yield from (f"{entry.name}/{below}" for below in entries_below(entry.path))


def relink(link, target):
    os.remove(link)
    os.symlink(target, link)


class Kiosk:
    """A kiosk as two real folders, which are named for the starts."""

    def __init__(self):
        self.areas, self.hidden = {}, []  # An area is its storage and its folder, by its point.
        self.staged_links = []  # These are the ones in scratch space.
        self.null_device = None
        for start in STARTS:
            os.mkdir(start)

    def point_above(self, place):
        return max((point for point in self.areas if is_within(place, point)), key=len)

    def storage(self, place):
        return self.areas[self.point_above(place)][0]

    def resolve_point(self, path):
        place = land("restart", path, FOLDER)
        return place if place and not any(is_within(point, place) for point in self.areas) else None

    def attach(self, storage, staged, place):
        for folder, folders, files in os.walk("first" + place):
            for name in folders + files:
                hidden = os.path.join(folder[len("first"):], name)
                point = self.point_above(hidden)
                self.hidden.append(f"{self.areas[point][1]}/{os.path.relpath(hidden, point)}")
        for start in STARTS:
            shutil.rmtree(start + place)
            if (start, storage) == ("restart", "scratch"):
                os.mkdir(start + place)
            else:
                shutil.copytree(staged, start + place, symlinks=True, copy_function=copy_leaf)
        self.areas[place] = (storage, staged)
        if storage == "scratch":
            links = [it for it in entries_below(staged) if os.path.islink(f"{staged}/{it}")]
            self.staged_links += [os.path.join(place, link) for link in links]

    def provide_null_device(self):
        if entry_at("restart/dev") == "folder" and entry_at("first/dev/null") in [None, "device"]:
            self.null_device = "/dev/null"
            for start in STARTS:
                if not entry_at(f"{start}/dev/null"):
                    os.mkfifo(f"{start}/dev/null")

    def open_path(self, start, kind, path, is_folder):
        """Really reads or writes one path, for a need or a step. Returns where that landed, if it's
        the right kind of entry and of storage."""
        place = land(start, path)
        if place is None and kind != "read" and not is_folder:
            place = land(start, path, os.O_WRONLY | os.O_CREAT)
            if place:
                os.remove(start + place)
        if place and os.path.isdir(start + place) == is_folder:
            if kind != "read" and entry_at(start + place) == "device":
                return place if place == self.null_device and kind != "survive" else None
            return place if kind == "read" or self.storage(place) in WRITABLE_IN[kind] else None

    def may_be_device(self, place):
        is_shared_memory = is_within(place, "/dev/shm") and self.storage(place) == "scratch"
        return is_within(place, "/dev") and place != self.null_device and not is_shared_memory

    def open_for_need(self, start, kind, path, is_folder):
        """Adds to `open_path` the two rules that a step doesn't have: nothing is read from a file
        that a restart empties, and nothing is written where Linux may have a device."""
        place = self.open_path(start, kind, path, is_folder)
        if kind == "read":
            return None if place and start == "restart" and is_emptied(place) else place
        return None if place and self.may_be_device(place) else place

    def contents_pass(self, start, kind, folder, seen):
        seen.add(folder)
        for name in os.listdir(start + folder):
            path = os.path.join(folder, name)
            is_folder = land(start, path, FOLDER) is not None
            place = self.open_for_need(start, kind, path, is_folder)
            if not place:
                return False
            if is_folder and place not in seen and not self.contents_pass(start, kind, place, seen):
                return False
        return True

    def lost_entries(self, path, seen):
        """Lists what a restart takes from a folder, at any depth, but not from one that's lost too."""
        folder, lost = land("first", path, FOLDER), []
        if folder and folder not in seen and land("restart", path, FOLDER):
            seen.add(folder)
            for name in os.listdir("first" + folder):
                entry = os.path.join(folder, name)
                is_kept = os.path.lexists("restart" + entry) and not is_emptied(entry)
                lost += self.lost_entries(entry, seen) if is_kept else [entry]
        return lost

    def losses(self, kind, path):
        return self.lost_entries(path, set()) if kind == "read" and path.endswith("/") else []

    def make_folders(self, start, path):
        names, made = path.split("/"), []
        for depth in range(1, len(names) - 1):
            parent = land(start, "/".join(names[:depth]) + "/", FOLDER)
            if parent and self.storage(parent) != "system":
                folder = os.path.join(start + parent, names[depth])
                if not os.path.lexists(folder):
                    os.mkdir(folder)
                    made.append(folder)
        return made

    def try_need(self, start, kind, path, makes_folders):
        """Tries a whole need at one start: its mkdir, and then `open_for_need` on its path and on all
        that's inside. Returns where it landed if that's all well, and whether it made a lasting folder."""
        made = self.make_folders(start, path) if makes_folders else []
        place = self.open_for_need(start, kind, path, path.endswith("/"))
        for folder in reversed(made):
            os.rmdir(folder)
        if place and os.path.isdir(start + place) and not self.contents_pass(start, kind, place, set()):
            place = None
        return place, any(self.storage(folder[len(start):]) == "persistent" for folder in made)

    def verdict(self, kind, path, makes_folders):
        """Returns the landing place if the need is met, and otherwise the starts that fail."""
        (first, restart), leaves = zip(*(self.try_need(start, kind, path, makes_folders) for start in STARTS))
        if self.losses(kind, path):
            restart = None
        if not (first and restart):
            return [start for start, place in zip(STARTS, (first, restart)) if not place]
        if kind == "survive" and first != restart:
            return ["restart"]
        if kind == "erase" and any(leaves):
            return [start for start, is_left in zip(STARTS, leaves) if is_left]
        return f"{restart} ({'null device' if restart == self.null_device else self.storage(restart)})"

    @contextlib.contextmanager
    def without_wiped_links(self, start):
        """Turns each link that a restart wipes into a loop, so that the kernel won't follow it."""
        wiped = [link for link in self.staged_links if not os.path.lexists("restart" + link)]
        targets = {start + link: os.readlink(start + link) for link in wiped if start == "first"}
        for link in targets:
            relink(link, os.path.basename(link))
        yield
        for link, target in targets.items():
            relink(link, target)

    def wanted_by(self, start, made, action, path, other=None):
        """Makes a step's folders, and returns the other entries that it needs, or None if it can't."""
        if action == "copy":
            source = land(start, other, FOLDER)
            if not source or self.storage(source) != "system":
                return None
            if any(point != source and is_within(point, source) for point in self.areas):
                return None
        made += self.make_folders(start, path + "/" * (action in ["folder", "copy"]))
        if action == "file":
            place = land(start, path) or self.open_path(start, "write", path, False)
            return place and {place: "file"}
        if action == "link":
            above, name = path.rsplit("/", 1)
            parent = land(start, above + "/", FOLDER)
            return parent and {os.path.abspath(os.path.join(parent, name)): "-> " + other}
        place = land(start, path, FOLDER)
        copied = entries_below(start + source) if action == "copy" else []
        return place and {os.path.join(place, it): entry_at(f"{start}{source}/{it}") for it in copied}

    def try_step(self, start, made, step):
        with self.without_wiped_links(start):
            wanted = self.wanted_by(start, made, *step)
        for place, entry in (wanted or {}).items():
            if entry_at(start + place) == entry:
                continue
            if entry_at(start + place) or self.storage(place) == "system":
                return False
            if entry == "folder":
                os.mkdir(start + place)
            elif entry == "file":
                os.mknod(start + place)
            elif entry == "device":
                os.mkfifo(start + place)
            else:
                os.symlink(entry.removeprefix("-> "), start + place)
            made.append(start + place)
        return wanted is not None

    def run_step(self, step):
        """Returns the starts at which a step fails. If there are any, it undoes the step."""
        made = []
        failed = [start for start in STARTS if not self.try_step(start, made, step)]
        for path in reversed(made):
            if failed:
                (os.rmdir if entry_at(path) == "folder" else os.remove)(path)
            else:
                place = path[path.index("/"):]
                assert entry_at("first" + place) == entry_at("restart" + place), (step, place)
        return failed


@dataclass
class Family:
    count: int  # This many of the kiosks are drawn from it.
    names: list  # Paths and staged folders have only these few names, so that they often meet.
    aims_at_dev: bool = False  # Three paths in ten lead into /dev.
    has_writable_root: bool = False


FAMILIES = [
    Family(500, ["a", "b", "c"]),  # These have links across areas, and no devices.
    Family(100, ["a", "dev", "null"], aims_at_dev=True),  # These have the null device, and others.
    Family(200, ["dev", "null", "shm"], aims_at_dev=True, has_writable_root=True),  # These write in /dev.
]
NEEDS_BEFORE_STEPS, STEPS_EACH, NEEDS_AFTER_STEPS = 80, 12, 25


class Draw:
    """Makes every random choice for one kiosk of a family."""

    def __init__(self, family, seed):
        self.family, self.rng = family, random.Random(seed)

    def storages(self):
        """Returns the kinds of five areas, starting with the root's."""
        root = self.rng.choice(["persistent", "persistent", "scratch"]) if self.family.has_writable_root else "system"
        return [root] + self.rng.sample(STORAGES * 2, 4)

    def path(self):
        rng, family = self.rng, self.family
        if family.aims_at_dev and rng.random() < 0.3:
            return rng.choice(["", "../"]) + "dev/" + (rng.choice(family.names) if family.has_writable_root else "null")
        names = family.names * 4 + ["..", "..", ".", ""]
        return "/".join(rng.choices(names, k=rng.choice([1, 1, 1, 2, 2, 3, 5]))) or "."

    def path_in(self, kiosk):
        return self.rng.choice(["", *kiosk.areas]) + "/" + self.path()

    def stage(self, folder, depth=0):
        os.mkdir(folder)
        for name in self.family.names:
            path, roll = f"{folder}/{name}", self.rng.random()
            if name == "null" and self.rng.random() < 0.7:
                if roll < 0.3:
                    os.mkfifo(path)
            elif roll < 0.55 - 0.2 * depth:
                self.stage(path, depth + 1)
            elif roll < 0.8 - 0.2 * depth:
                os.symlink(self.rng.choice(["", "/"]) + self.path(), path)
            elif roll < 0.9 - 0.2 * depth:
                with open(path, "w") as file:
                    file.write("staged")

    def point(self, kiosk):
        """Nearly always returns a point where an area can be attached, or None if it finds none."""
        choices = ["/" + self.path() for _ in range(20)]
        if self.rng.random() < 0.97:
            choices = [choice for choice in choices if kiosk.resolve_point(choice)]
        return choices[0] if choices else None

    def needs(self, kiosk, count):
        needs = []
        for kind in self.rng.choices(NEED_KINDS, k=count):
            path = self.path_in(kiosk) + self.rng.choice(["", "", "/"])
            needs.append((kind, path, kind != "read" and self.rng.random() < 0.4))
        return needs

    def crossing_needs(self, kiosk):
        """Few random needs make a folder in one area and end in another, so these go from each to each."""
        needs = []
        for source, target in itertools.permutations(kiosk.areas, 2):
            out, back = (self.rng.choice(["new", self.path()]) for _ in range(2))
            path = f"{source}/{out}{'/..' * 8}{target}/{back}"
            needs.append((self.rng.choice(["erase", "erase", "survive", "write"]), path, True))
        return needs

    def step(self, kiosk, kept):
        rng = self.rng
        action, path = rng.choice(ACTIONS), self.path_in(kiosk)
        # Most random paths are blocked, so these start from something that's there.
        places = ["/" + it for it in sorted(entries_below("first"))]
        links = [step[1] for step in kept if step[0] == "link"]
        if places and rng.random() < 0.6:
            path = rng.choice(rng.choice([places, links or places])) + rng.choice(["", "/new", "/" + self.path()])
        if action == "folder":
            return action, path
        if action == "copy":
            system = [it for it in places if kiosk.storage(it) == "system" and entry_at("first" + it) != "file"]
            return action, path, rng.choice(system if system and rng.random() < 0.8 else [self.path_in(kiosk)])
        path = path.rstrip("/") or "/."
        if action == "file":
            return action, path
        if kiosk.staged_links and rng.random() < 0.3:
            link = rng.choice(kiosk.staged_links)
            return action, link, os.readlink("first" + link)
        return action, path, rng.choice([self.path(), self.path_in(kiosk), rng.choice(places or ["/"])])


def blocks(report):
    return re.findall(r"^(?:ok|FAIL) .*\n(?:      .*\n)*", report, re.M)


def reported_losses(block):
    reasons = "there's nothing to read|what was staged here is wiped.*"
    return re.findall(rf"after a restart, through (\S+): (?:{reasons})\n +ends at \1 ", block)


def reported_verdicts(report):
    words = {"first": "at the first start", "restart": "after a restart"}
    for block in blocks(report):
        if block.startswith("ok"):
            yield block.strip().split(" -> ")[1]
        else:
            whens = re.findall(r"^      (\w[^:,]*)", block, re.M)
            yield [start for start in STARTS if words[start] in whens or "at every start" in whens]


def survey(arguments, needs):
    with open("needs", "w") as file:
        file.writelines(f"{kind} {path}{' mkdir' * makes}\n" for kind, path, makes in needs)
    return subprocess.run([os.environ["PROGRAM"], *arguments, "needs"], capture_output=True, text=True)


def compare_limits():
    """Random paths are short, so this tries each of Linux's limits from both sides."""
    os.mkdir("area")
    os.symlink(".", "area/here")
    for count in range(1, 42):
        os.symlink(f"chain{count - 1}", f"area/chain{count}")
    os.symlink("./" * 2000, "area/long")
    kiosk = Kiosk()
    kiosk.attach("persistent", "area", "/")

    within = ["/chain40", "/here" * 40 + "/a", "/here" * 20 + "/chain20", "/" + "a" * 255, "/" * 4094 + "a"]
    within.append("/long/long/long/a")  # The limit on a path doesn't count what its links add.
    beyond = ["/chain41", "/here" * 41 + "/a", "/here" * 20 + "/chain21", "/" + "a" * 256, "/" * 4095 + "a"]
    needs = [("survive", path, False) for path in within + beyond]
    expected = [kiosk.verdict(*need) for need in needs]
    assert [verdict == STARTS for verdict in expected] == [False] * len(within) + [True] * len(beyond)
    assert list(reported_verdicts(survey(["--persistent", "area", "/"], needs).stdout)) == expected


@dataclass
class Compared:
    """What the program and the kernel agreed on, for `check_variety` to count."""

    reports: list = field(default_factory=list)
    outcomes: list = field(default_factory=list)  # Each is a kind of need or step, and the starts that fail.
    lost: list = field(default_factory=list)


def assemble(draw):
    """Stages and attaches the areas. Returns the kiosk, the program's options, and whether all were attached."""
    kiosk, arguments, is_attachable = Kiosk(), [], True
    for number, storage in enumerate(draw.storages()):
        staged = f"area{number}"
        draw.stage(staged)
        point = draw.point(kiosk) if kiosk.areas else "/"
        if not point:
            continue
        if place := kiosk.resolve_point(point):
            kiosk.attach(storage, staged, place)
        else:
            is_attachable = False
        arguments += [f"--{storage}", staged, point]
    kiosk.provide_null_device()
    return kiosk, arguments, is_attachable


def compare_needs(kiosk, arguments, needs, compared):
    run = survey(arguments, needs)
    expected = [kiosk.verdict(*need) for need in needs]
    for need, verdict, reported in zip(needs, expected, reported_verdicts(run.stdout), strict=True):
        assert reported == verdict, (run.args, need, verdict, reported)
        compared.outcomes.append((need[0], verdict if isinstance(verdict, list) else []))
    for (kind, path, _), block in zip(needs, blocks(run.stdout)):
        # Sorting by folder alone leaves each folder's entries in the report's order.
        lost = sorted(kiosk.losses(kind, path), key=os.path.split)
        assert sorted(reported_losses(block), key=os.path.dirname) == lost, (run.args, block, lost)
        compared.lost += lost
    assert run.returncode == any(isinstance(verdict, list) for verdict in expected), run
    hidden = [path.rstrip("/") for path in re.findall(r"^  (area\S+)", run.stdout, re.M)]
    assert sorted(hidden) == sorted(kiosk.hidden), (run.args, hidden, kiosk.hidden)
    compared.reports.append(run.stdout)


def with_steps(arguments, steps):
    """Writes the file of steps, and adds the option for it if there are any."""
    with open("steps", "w") as file:
        file.writelines(" ".join(step) + "\n" for step in steps)
    return [*arguments, "--startup", "steps"] if steps else arguments


def compare_steps(draw, kiosk, arguments, compared):
    """Returns the steps that succeed, and tries each of the others after those that came before it."""
    kept = []
    for _ in range(STEPS_EACH):
        step = draw.step(kiosk, kept)
        failed = kiosk.run_step(step)
        compared.outcomes.append((step[0], failed))
        if not failed:
            kept.append(step)
            continue
        run = survey(with_steps(arguments, [*kept, step]), [("read", "/", False)])
        assert run.returncode == 1, (kept, step, run)
        assert run.stdout.startswith(f"FAIL  steps:{len(kept) + 1}: {' '.join(step)}\n"), (kept, step, run)
        assert list(reported_verdicts(run.stdout)) == [failed], (kept, step, failed, run)
        compared.reports.append(run.stdout)
    return kept


def compare_kiosk(draw):
    """Returns what was compared before the steps, of the steps themselves, and after them."""
    before, steps, after = Compared(), Compared(), Compared()
    kiosk, arguments, is_attachable = assemble(draw)
    needs = draw.needs(kiosk, NEEDS_BEFORE_STEPS) + draw.crossing_needs(kiosk)
    if is_attachable:
        compare_needs(kiosk, arguments, needs, before)
        kept = compare_steps(draw, kiosk, arguments, steps)
        needs = draw.needs(kiosk, NEEDS_AFTER_STEPS) + [("read", point + "/", False) for point in kiosk.areas]
        compare_needs(kiosk, with_steps(arguments, kept), needs, after)
    else:
        run = survey(arguments, needs)
        assert run.returncode == 1 and run.stdout.startswith("FAIL  attach"), run
        before.reports.append(run.stdout)
    return before, steps, after


def compare_seed(seed, family):
    os.mkdir(f"seed{seed}")
    with contextlib.chdir(f"seed{seed}"):
        try:
            compared = compare_kiosk(Draw(family, seed))
        except AssertionError as difference:
            raise AssertionError(f"seed {seed}: {difference}") from None
    shutil.rmtree(f"seed{seed}")
    return compared


def check_variety(before, steps, after):
    """Agreeing means little unless the kiosks are varied, so each of these has to be common enough.
    Each argument has a `Compared` for every kiosk."""

    def expect_over(threshold, what, count):
        print(f"{count:6} {what}")
        assert count > threshold, f"expected over {threshold}: {what}"

    def matches(stage, pattern):
        return sum(len(re.findall(pattern, report, re.M)) for it in stage for report in it.reports)

    def outcomes(stage, kind, failed):
        return sum(it.outcomes.count((kind, failed)) for it in stage)

    expect_over(5, "kiosks that can't be assembled", matches(before, "^FAIL  attach"))
    expect_over(100, "hidden entries", matches(before, "^  area"))
    expect_over(20, "folders left behind", matches(before, "a folder that's made on the way is kept"))
    for kind in NEED_KINDS:
        expect_over(50, f"{kind} needs that pass", outcomes(before, kind, []))
        expect_over(0, f"{kind} needs that fail only after a restart", outcomes(before, kind, ["restart"]))

    for action in ACTIONS:
        expect_over(50, f"{action} steps that succeed", outcomes(steps, action, []))
        for failed in [["first"], ["restart"], STARTS]:
            expect_over(0, f"{action} steps that fail at {failed}", outcomes(steps, action, failed))
    expect_over(50, "steps that a wiped link blocks", matches(steps, "this link isn't there after a restart"))
    expect_over(100, "routes through a step's link", matches(after, ", made by steps:"))
    expect_over(20, "staged files that are only made anew", matches(after, "a step only makes a new file"))

    for when, stage in [("before the steps", before), ("after the steps", after)]:
        expect_over(100, f"lost entries {when}", sum(len(it.lost) for it in stage))
        for what, pattern in [
            ("needs met at the null device", r"-> /dev/null \(null device\)"),
            ("writes that are thrown away", "what's written is thrown away"),
            ("writes to another device", "this is a device, a pipe or a socket"),
            ("writes that fail in /dev", "Linux keeps its devices here"),
            ("writes that pass in /dev/shm", "^ok +(?:erase|write) .* -> /dev/shm"),
        ]:
            expect_over(20, f"{what} {when}", matches(stage, pattern))


try:
    land(".", "/")
except OSError as error:
    with open(os.environ["SKIP_FILE"], "w") as skip:
        skip.write(f"openat2 needs Linux 5.6 or later: {error}")
    sys.exit(0)

compare_limits()

family_of_each = [family for family in FAMILIES for _ in range(family.count)]
with multiprocessing.get_context("fork").Pool(4) as pool:
    compared_in_each = pool.starmap(compare_seed, enumerate(family_of_each), chunksize=1)
check_variety(*zip(*compared_in_each))
