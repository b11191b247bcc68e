#!/usr/bin/env python3
"""Compares the built program, $PROGRAM, with Linux itself on random kiosks.

Each kiosk is copied into two plain folders, one for each start. The writes are then really made
there, by openat2 with RESOLVE_IN_ROOT, which has the kernel treat that folder as /.
"""
import ctypes, errno, itertools, os, random, re, shutil, struct, subprocess, sys
from collections import Counter

KIOSKS, NEEDS_EACH = 500, 80
SYS_OPENAT2, RESOLVE_IN_ROOT = 437, 0x10
FOLDER = os.O_PATH | os.O_DIRECTORY
STARTS = ["first", "restart"]
ALLOWED = {
    "survive": ["persistent"],
    "erase": ["scratch"],
    "write": ["persistent", "scratch"],
    "read": ["system", "persistent", "scratch"],
}
libc = ctypes.CDLL(None, use_errno=True)


def land(root, path, flags=os.O_PATH):
    """Opens a path with `root` as /, and returns where it landed, or None if the kernel refused."""
    how = struct.pack("QQQ", flags, 0o644 if flags & os.O_CREAT else 0, RESOLVE_IN_ROOT)
    top = os.open(root, FOLDER)
    while True:
        fd = libc.syscall(SYS_OPENAT2, top, path.encode(), how, ctypes.c_size_t(len(how)))
        code = ctypes.get_errno()
        if fd >= 0 or code != errno.EAGAIN:  # A rename anywhere on the machine can cause that.
            break
    os.close(top)
    if fd < 0:
        if code not in (errno.ENOENT, errno.ENOTDIR, errno.EISDIR, errno.ELOOP, errno.ENAMETOOLONG):
            raise OSError(code, os.strerror(code), path)
        return None
    landed = os.readlink(f"/proc/self/fd/{fd}")
    os.close(fd)
    return landed[len(os.path.realpath(root)):] or "/"


def is_within(place, point):
    return os.path.commonpath([place, point]) == point


class Kiosk:
    def __init__(self):
        self.areas, self.hidden = {}, []  # An area is its storage and its folder, by its point.
        for start in STARTS:
            os.mkdir(start)

    def point_above(self, place):
        return max((point for point in self.areas if is_within(place, point)), key=len)

    def storage(self, place):
        return self.areas[self.point_above(place)][0]

    def resolve_point(self, path):
        place = land("restart", path, FOLDER)
        return place if place and not any(is_within(point, place) for point in self.areas) else None

    def attach(self, storage, staged, place):
        for folder, folders, files in os.walk("first" + place):
            for name in folders + files:
                hidden = os.path.join(folder[len("first"):], name)
                point = self.point_above(hidden)
                self.hidden.append(f"{self.areas[point][1]}/{os.path.relpath(hidden, point)}")
        for start in STARTS:
            shutil.rmtree(start + place)
            if (start, storage) == ("restart", "scratch"):
                os.mkdir(start + place)
            else:
                shutil.copytree(staged, start + place, symlinks=True)
        self.areas[place] = (storage, staged)

    def use(self, start, kind, path, is_folder):
        """Reads or writes a path, and returns where that landed if it meets the need."""
        place = land(start, path)
        if place is None and kind != "read" and not is_folder:
            place = land(start, path, os.O_WRONLY | os.O_CREAT)
            if place:
                os.remove(start + place)
        if place and os.path.isdir(start + place) == is_folder:
            return place if self.storage(place) in ALLOWED[kind] else None

    def contents_pass(self, start, kind, folder, seen):
        seen.add(folder)
        for name in os.listdir(start + folder):
            path = os.path.join(folder, name)
            is_folder = land(start, path, FOLDER) is not None
            place = self.use(start, kind, path, is_folder)
            if not place:
                return False
            if is_folder and place not in seen and not self.contents_pass(start, kind, place, seen):
                return False
        return True

    def lost_entries(self, path, seen):
        """Lists what a restart takes from a folder, at any depth, but not from one that's lost too."""
        folder, lost = land("first", path, FOLDER), []
        if folder and folder not in seen and land("restart", path, FOLDER):
            seen.add(folder)
            for name in os.listdir("first" + folder):
                entry = os.path.join(folder, name)
                lost += self.lost_entries(entry, seen) if os.path.lexists("restart" + entry) else [entry]
        return lost

    def losses(self, kind, path):
        return self.lost_entries(path, set()) if kind == "read" and path.endswith("/") else []

    def try_need(self, start, kind, path, makes_folders):
        """Returns where the path landed if that meets the need, and whether it made a lasting folder."""
        names, made = path.split("/"), []
        for depth in range(1, len(names) - 1) if makes_folders else []:
            parent = land(start, "/".join(names[:depth]) + "/", FOLDER)
            if parent and self.storage(parent) != "system":
                folder = os.path.join(start + parent, names[depth])
                if not os.path.lexists(folder):
                    os.mkdir(folder)
                    made.append(folder)
        place = self.use(start, kind, path, path.endswith("/"))
        for folder in reversed(made):
            os.rmdir(folder)
        if place and os.path.isdir(start + place) and not self.contents_pass(start, kind, place, set()):
            place = None
        return place, any(self.storage(folder[len(start):]) == "persistent" for folder in made)

    def verdict(self, kind, path, makes_folders):
        """Returns the landing place if the need is met, and otherwise the starts that fail."""
        (first, restart), leaves = zip(*(self.try_need(start, kind, path, makes_folders) for start in STARTS))
        if self.losses(kind, path):
            restart = None
        if not (first and restart):
            return [start for start, place in zip(STARTS, (first, restart)) if not place]
        if kind == "survive" and first != restart:
            return ["restart"]
        if kind == "erase" and any(leaves):
            return [start for start, is_left in zip(STARTS, leaves) if is_left]
        return f"{restart} ({self.storage(restart)})"


def random_path(rng):
    names = ["a", "b", "c"] * 4 + ["..", "..", ".", ""]
    return "/".join(rng.choices(names, k=rng.choice([1, 1, 1, 2, 2, 3, 5]))) or "."


def stage(rng, folder, depth=0):
    os.mkdir(folder)
    for name in "abc":
        path, roll = f"{folder}/{name}", rng.random()
        if roll < 0.55 - 0.2 * depth:
            stage(rng, path, depth + 1)
        elif roll < 0.8 - 0.2 * depth:
            os.symlink(rng.choice(["", "/"]) + random_path(rng), path)
        elif roll < 0.9 - 0.2 * depth:
            open(path, "w").close()


def blocks(report):
    return re.findall(r"^(?:ok|FAIL) .*\n(?:      .*\n)*", report, re.M)


def reported_losses(block):
    return re.findall(r"after a restart, through (\S+): there's nothing to read\n +ends at \1 ", block)


def reported_verdicts(report):
    words = {"first": "at the first start", "restart": "after a restart"}
    for block in blocks(report):
        if block.startswith("ok"):
            yield block.strip().split(" -> ")[1]
        else:
            yield [start for start in STARTS if words[start] in block or "at every start" in block]


def survey(arguments, needs):
    with open("needs", "w") as file:
        file.writelines(f"{kind} {path}{' mkdir' * makes}\n" for kind, path, makes in needs)
    return subprocess.run([os.environ["PROGRAM"], *arguments, "needs"], capture_output=True, text=True)


def compare_limits():
    """Random paths are short, so this tries each of Linux's limits from both sides."""
    os.mkdir("area")
    os.symlink(".", "area/here")
    for count in range(1, 42):
        os.symlink(f"chain{count - 1}", f"area/chain{count}")
    os.symlink("./" * 2000, "area/long")
    kiosk = Kiosk()
    kiosk.attach("persistent", "area", "/")

    within = ["/chain40", "/here" * 40 + "/a", "/here" * 20 + "/chain20", "/" + "a" * 255, "/" * 4094 + "a"]
    within.append("/long/long/long/a")  # The limit on a path doesn't count what its links add.
    beyond = ["/chain41", "/here" * 41 + "/a", "/here" * 20 + "/chain21", "/" + "a" * 256, "/" * 4095 + "a"]
    needs = [("survive", path, False) for path in within + beyond]
    expected = [kiosk.verdict(*need) for need in needs]
    assert [verdict == STARTS for verdict in expected] == [False] * len(within) + [True] * len(beyond)
    assert list(reported_verdicts(survey(["--persistent", "area", "/"], needs).stdout)) == expected


def compare(rng, tally):
    kiosk, arguments, is_attachable = Kiosk(), [], True
    for number, storage in enumerate(["system"] + rng.sample(ALLOWED["read"] * 2, 4)):
        staged, point = f"area{number}", "/"
        stage(rng, staged)
        if number == 0:
            kiosk.attach(storage, staged, point)
        else:
            choices = ["/" + random_path(rng) for _ in range(20)]
            if rng.random() < 0.97:
                choices = [choice for choice in choices if kiosk.resolve_point(choice)]
            if not choices:
                continue
            point = choices[0]
            if place := kiosk.resolve_point(point):
                kiosk.attach(storage, staged, place)
            else:
                is_attachable = False
        arguments += [f"--{storage}", staged, point]

    needs = []
    for kind in rng.choices(list(ALLOWED), k=NEEDS_EACH):
        path = rng.choice(["", *kiosk.areas]) + "/" + random_path(rng) + rng.choice(["", "", "/"])
        needs.append((kind, path, kind != "read" and rng.random() < 0.4))
    # Few of those make a folder in one area and end in another, so these go from each to each.
    for source, target in itertools.permutations(kiosk.areas, 2):
        out, back = (rng.choice(["new", random_path(rng)]) for _ in range(2))
        path = f"{source}/{out}{'/..' * 8}{target}/{back}"
        needs.append((rng.choice(["erase", "erase", "survive", "write"]), path, True))
    run = survey(arguments, needs)
    if not is_attachable:
        assert run.returncode == 1 and run.stdout.startswith("FAIL  attach"), run
        tally["can't attach"] += 1
        return

    expected = [kiosk.verdict(*need) for need in needs]
    for need, verdict, reported in zip(needs, expected, reported_verdicts(run.stdout), strict=True):
        assert reported == verdict, (arguments, need, verdict, reported)
        tally[f"{need[0]} fails {verdict}" if isinstance(verdict, list) else f"{need[0]} ok"] += 1
    for (kind, path, _), block in zip(needs, blocks(run.stdout)):
        # Sorting by folder alone leaves each folder's entries in the report's order.
        lost = sorted(kiosk.losses(kind, path), key=os.path.split)
        assert sorted(reported_losses(block), key=os.path.dirname) == lost, (arguments, block, lost)
        tally["lost"] += len(lost)
    assert run.returncode == any(isinstance(verdict, list) for verdict in expected), run
    hidden = [path.rstrip("/") for path in re.findall(r"^  (area\S+)", run.stdout, re.M)]
    assert sorted(hidden) == sorted(kiosk.hidden), (arguments, hidden, kiosk.hidden)
    tally["hidden"] += len(hidden)
    tally["left behind"] += run.stdout.count("a folder that's made on the way is kept")


try:
    land(".", "/")
except OSError as error:
    with open(os.environ["SKIP_FILE"], "w") as skip:
        skip.write(f"openat2 needs Linux 5.6 or later: {error}")
    sys.exit(0)

compare_limits()

tally = Counter()
for seed in range(KIOSKS):
    os.mkdir(f"seed{seed}")
    os.chdir(f"seed{seed}")
    try:
        compare(random.Random(seed), tally)
    except AssertionError as difference:
        sys.exit(f"seed {seed}: {difference}")
    os.chdir("..")
    shutil.rmtree(f"seed{seed}")

# The kiosks have to be varied enough to mean something.
print(sorted(tally.items()))
assert tally["hidden"] > 100 and tally["can't attach"] > 5
assert tally["lost"] > 100 and tally["left behind"] > 20
assert all(tally[f"{kind} ok"] > 50 and tally[f"{kind} fails ['restart']"] > 0 for kind in ALLOWED)
