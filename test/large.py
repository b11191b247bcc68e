#!/usr/bin/env python3
"""Runs the built program, $PROGRAM, on a system as large as a desktop's, and on a very deep one."""
import os, re, subprocess, sys, time

FOLDERS = int(sys.argv[1]) if len(sys.argv) > 1 else 1000
FILES_EACH, DEPTH = 100, 3000


def survey(needs, steps=None):
    with open("needs", "w") as file:
        file.write("\n".join(needs))
    areas = "--system system / --persistent data /data --scratch scratch /tmp".split()
    if steps:
        with open("steps", "w") as file:
            file.write("\n".join(steps))
        areas += ["--startup", "steps"]
    began = time.monotonic()
    run = subprocess.run([os.environ["PROGRAM"], *areas, "needs"], capture_output=True, text=True)
    print(f"{len(needs)} needs and {len(steps or [])} steps took {time.monotonic() - began:.1f} s")
    assert run.returncode == 1, run.stderr
    return run.stdout


for folder in ["system/tmp", "data", "scratch"]:
    os.makedirs(folder)
needs = []
for number in range(FOLDERS):
    folder = f"/usr/share/package{number}"
    os.makedirs(f"system{folder}")
    os.makedirs(f"system/data/{number}")
    os.symlink(f"../../../data/{number}", f"system{folder}/state")
    for name in range(FILES_EACH):
        os.mknod(f"system{folder}/{name}")
        needs.append(f"read {folder}/{name}")
    needs += [f"survive {folder}/state", f"erase {folder}/state"]

report = survey(needs + ["read /"])
assert report.count("there's nothing to read") == FOLDERS
assert report.endswith(f"{len(needs) + 1:,} needs, {FOLDERS + 1:,} failed, {FOLDERS:,} hidden entries\n")

# The whole system can be copied, or made again with a step for each entry.
steps = [f"file /tmp{need.split()[1]}" for need in needs if need.startswith("read")]
steps += [f"link /tmp/usr/share/package{number}/state ../../../data/{number}" for number in range(FOLDERS)]
copies = [need.replace(" /usr", " /tmp/usr") for need in needs if need.startswith("read")]
for each in [["copy /tmp/usr /usr"], steps]:
    report = survey(copies + ["read /tmp/"], each)
    assert report.count("(scratch, made by steps:") == FOLDERS and ", 1 failed, " in report

# However many entries a restart wipes, each is named, in the order of the names' bytes.
names = [str(number) for number in range(FOLDERS * 10)] + ["B", "a", "a.b", "é"]
for name in names:
    os.mknod(f"scratch/{name}")
lost = re.findall(r"through /tmp/(.*): there's nothing to read", survey(["read /tmp/"]))
assert lost == sorted(names, key=os.fsencode)

# This link is further down than any one path can name.
at = os.open("data", os.O_RDONLY)
for _ in range(DEPTH):
    os.mkdir("d", dir_fd=at)
    above, at = at, os.open("d", os.O_RDONLY, dir_fd=at)
    os.close(above)
os.symlink("/tmp", "cache", dir_fd=at)
try:
    assert f"through /data{'/d' * DEPTH}/cache: what's written vanishes" in survey(["survive /data/"])
    os.rename("data/d", "system/d")
    report = survey(["survive /data/"], ["copy /data/d /d"])
    assert f"link /data{'/d' * DEPTH}/cache (persistent, made by steps:1) -> /tmp" in report
finally:
    subprocess.run(["rm", "-rf", "data", "system/d"], check=True)
