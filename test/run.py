#!/usr/bin/env python3
"""Types into the built program on a pseudo-terminal, and checks the sheets that it exports."""
import fcntl, json, os, pathlib, pty, random, re, select, shutil, struct, subprocess, tempfile, termios, time
from fractions import Fraction
from functools import cache

README = pathlib.Path(__file__).resolve().parent.parent / "README.md"
SAMPLE = pathlib.Path(__file__).resolve().parent.parent / "sample" / "workbook.json"
SAMPLE_SHEET = pathlib.Path(__file__).resolve().parent / "sample_sheet.txt"

RIGHT, END, HOME, CLEAR = "\x1b[C", "\x1b[F", "\x1b[H", "\x15"
SAVE_LIMIT = "\r" * 4  # Enter in a row's "Max %", and in each field after it


def export(folder, keys, recipe):
    """Starts the form, types the keys, exports the recipe's sheet and quits. Returns the sheet."""
    ours, theirs = pty.openpty()
    fcntl.ioctl(theirs, termios.TIOCSWINSZ, struct.pack("HHHH", 24, 80, 0, 0))
    form = subprocess.Popen(
        [os.environ["PROGRAM"], folder], stdin=theirs, stdout=theirs, start_new_session=True,
        env={**os.environ, "TERM": "xterm-256color"},
        preexec_fn=lambda: fcntl.ioctl(0, termios.TIOCSCTTY, 0))
    try:
        drawn, deadline, unsent = b"", time.monotonic() + 50, (keys + "5xq").encode()
        while form.poll() is None:
            assert time.monotonic() < deadline, f"it didn't end: {drawn[-2000:]}"
            if select.select([ours], [], [], 0.05)[0]:
                drawn += os.read(ours, 65536)
            if unsent and b"Recipes" in drawn:
                unsent = unsent[os.write(ours, unsent):]
        assert form.returncode == 0 and b"panic" not in drawn, drawn[-2000:]
    finally:
        form.kill()
    return (folder / "labels" / f"{recipe}.txt").read_text(encoding="utf-8")


def from_nothing(folder):
    sheet = export(folder / "new", (
        "a수분 크림\r\r" "aGuard\r1.2\rb" "aWater\rqs\rn"
        "2\r" "aPhenoxyethanol\r80~90\rn" "a정제수\r10-20\roWater\r"
        "4aEU\r" f"aPhenoxyethanol\r1{SAVE_LIMIT}"), "수분 크림")
    assert "1 over the limit, 1 unchecked\n\nWater, Phenoxyethanol\n" in sheet, sheet
    assert "1.08%  Guard at 1.2%" in sheet, sheet


def a_first_label(folder):
    """Follows the README's steps, and expects the sheet that it shows."""
    sheet = export(folder / "first", (
        "aCream\r\r" "aGuard\r1\rb" "aWater\rqs\rn"
        f"2{RIGHT}aPhenoxyethanol\r80-90\rn" "aAqua\r10-20\roWater\r"
        f"4aEU\raPhenoxyethanol\r1{SAVE_LIMIT}" f"5efree{SAVE_LIMIT}"), "Cream")
    assert f"```text\n{sheet}```" in README.read_text(encoding="utf-8"), sheet


def the_sample(folder):
    """Follows the README."""
    shutil.copy(SAMPLE, folder)
    sheet = export(folder, "", "Green Tea Cream")
    assert "Phenoxyethanol reaches 1.0194%, which is 0.0194 over its limit of 1%" in sheet, sheet
    assert (folder / "labels" / "Green Tea Cream.txt").read_bytes() == SAMPLE_SHEET.read_bytes(), sheet
    sheet = export(folder, f"{RIGHT}{END}e\r{CLEAR}0.8\r{HOME}e\r{CLEAR}qs\r", "Green Tea Cream")
    assert "OVER" not in sheet and "All ingredients checked" in sheet, sheet


def a_large_workbook(folder, group_sizes=(), threshold=None):
    """10,000 ingredients, 2,000 blends nested 10 deep and 20 markets that each limit 3,000 of them."""
    rng, blends = random.Random(1), {}
    for number in range(2000):
        lines = [f"Other {rng.randrange(10000)}" for _ in range(5)]
        if number >= 200:
            level = number // 200 - 1
            lines[:2] = [f"Blend {level * 200 + rng.randrange(200)}" for _ in range(2)]
        blends[f"Blend {number}"] = lines
    used = [f"Blend {1999 - number}" for number in range(4)]
    limits = {f"Ingredient {number}": "0.001" for number in rng.sample(range(10000), 3000)}
    groups = {f"Group {at}": [f"Ingredient {number}" for number in rng.sample(range(10000), size)]
              for at, size in enumerate(group_sizes)}
    limits.update(dict.fromkeys(groups, "0.5"))
    listing = {"list_above": float(threshold)} if threshold else {}
    (folder / "workbook.json").write_text(json.dumps({
        "recipes": [{"name": f"Cream {number}", "lines": [{"name": name, "percent": 25} for name in used]}
                    for number in range(500)],
        "blends": [{"name": name, "lines": [{"name": line, "share": "19.5-20.123456789"} for line in lines]}
                   for name, lines in blends.items()],
        "ingredients": [{"name": f"Ingredient {number}", "other_names": [f"Other {number}"]}
                        for number in range(10000)],
        "markets": [{"name": f"Market {number}",
                     "rules": [{"name": name, "limit": limit, **listing} for name, limit in limits.items()]}
                    for number in range(20)],
        "groups": [{"name": name, "members": [{"name": member, "counts_as": 90.5} for member in members]}
                   for name, members in groups.items()],
    }))

    @cache
    def tops(name):
        if name not in blends:
            return {name.replace("Other", "Ingredient"): Fraction(1)}
        return mixed(blends[name], Fraction("0.20123456789"))

    def mixed(lines, share):
        found = {}
        for line in lines:
            for ingredient, top in tops(line).items():
                found[ingredient] = found.get(ingredient, 0) + top * share
        return found

    expected = mixed(used, Fraction(25))
    over = sum(name in limits and top > Fraction(limits[name]) for name, top in expected.items())
    over += sum(sum(expected.get(member, 0) for member in members) * Fraction("0.905") > Fraction(limits[name])
                for name, members in groups.items())
    unchecked = sum(name not in limits for name in expected)
    undo, redo = "u", "\x12"
    sheet = export(folder, f"3aOne more\raTwo more\r{undo}{undo}{redo}5vq", "Cream 0")
    assert json.loads((folder / "workbook.json").read_text())["ingredients"][-1]["name"] == "One more"
    assert sheet.count(f"DO NOT USE: {over} over the limit, {unchecked} unchecked\n") == 20
    left_off = {name for name, top in expected.items() if threshold and name in limits and top <= Fraction(threshold)}
    assert sorted(sheet.splitlines()[5].split(", ")) == sorted(expected.keys() - left_off)
    records = re.findall(r"^Not listed: (.*)", sheet, re.MULTILINE)
    assert len(records) == (20 if threshold else 0)
    for record in records:
        assert sorted(item.rpartition(" ")[0] for item in record.split(", ")) == sorted(left_off)
    print(f"{len(expected)} ingredients for each label, {len(left_off)} left off and {over} checks over")


def with_many_groups(folder):
    """The same, with 200 groups of 20 and one of every ingredient."""
    a_large_workbook(folder, [20] * 200 + [10000])


def with_thresholds(folder):
    """The same, with a threshold on every row. It's above the limit, so some that are left off are over."""
    a_large_workbook(folder, [20] * 200, threshold="0.002")


for case in from_nothing, a_first_label, the_sample, a_large_workbook, with_many_groups, with_thresholds:
    with tempfile.TemporaryDirectory() as temporary:
        started = time.monotonic()
        case(pathlib.Path(temporary))
        print(f"{case.__name__}: {time.monotonic() - started:.1f} s")
