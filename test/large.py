#!/usr/bin/env python3
"""Runs a large mailbox through the built program, and checks what it wrote with Python's own
mail reader and with geometry that shares nothing with the program's."""
import collections, datetime, itertools, json, mailbox, math, os, random, re, subprocess, sys, time

REQUESTS = int(sys.argv[1]) if len(sys.argv) > 1 else 3000
DAYS = REQUESTS // 200 + 1
CHART = [(15, 8000), (25, 4500), (40, 2500)]
MASTS = {f"TC{i + 1}": (50 * (i % 4), 50 * (i // 4)) for i in range(12)}
SCHOOL = [(-45, -5), (-30, -5), (-30, 5), (-45, 5)]
NOW = ["--now", "2027-01-07T06:30"]
rng = random.Random(1)


def xy(point):
    return {"x": point[0], "y": point[1]}


def run(*arguments):
    began = time.time()
    output = subprocess.check_output([os.environ["PROGRAM"], *NOW, *arguments], text=True)
    print(f"{arguments[0]}: {time.time() - began:.1f} s")
    return output


os.mkdir("site")
with open("site/site.json", "w") as file:
    chart = [{"radius": radius, "kg": kg} for radius, kg in CHART]
    json.dump({
        "name": "Large", "email": "lifts@site.example", "hours": "07:00-18:00",
        "lift_minutes": 30, "rigging_kg": 150,
        "cranes": [{"name": n, "mast": xy(m), "jib": 40, "chart": chart} for n, m in MASTS.items()],
        "exclusions": [{"name": "School", "corners": [xy(corner) for corner in SCHOOL]}],
    }, file)

with open("inbox", "w") as file:
    for i in range(REQUESTS):
        x, y, hour = rng.randint(-25, 170), rng.randint(-20, 120), rng.randint(7, 16)
        date = datetime.date(2027, 1, 7) + datetime.timedelta(rng.randrange(DAYS))
        file.write(
            f"From t{i % 20}@trade.example Thu Jan  7 06:00:00 2027\n"
            f"From: t{i % 20}@trade.example\nMessage-ID: <{i}@trade.example>\n\n"
            f"Load: L{rng.randrange(50)}\nWeight: {rng.randint(100, 5000)} kg\nPick-up: {x}, {y}\n"
            f"Set-down: {x + rng.randint(-15, 15)}, {y + rng.randint(-15, 15)}\n"
            f"Date: {date}\nWindow: {hour}:00-{hour + 2}:00\n\n")

report = run("book", "site", "inbox", "outbox")
assert all(word in report for word in ["confirmed", "Offered", "Released", "School"])
assert run("book", "site", "inbox", "outbox") == ""
assert [m.get_flags() for m in mailbox.mbox("inbox")] == ["A"] * REQUESTS
assert [(m["To"], m["In-Reply-To"], m.defects) for m in mailbox.mbox("outbox")] == [
    (f"t{i % 20}@trade.example", f"<{i}@trade.example>", []) for i in range(REQUESTS)]

Lift = collections.namedtuple("Lift", "start end mast bearing sweep")
LINE = re.compile(r"(\S+) (\S+)-(\S+) (\S+) (\S+), (\d+) kg, for (\S+)\. (.+) to (.+), (\D+)\.")
days, latest_versions = collections.defaultdict(list), set()
for line in run("show", "site").splitlines():
    date, start, end, crane, load, kg, who, *ends, slew = LINE.fullmatch(line).groups()
    assert (date, load, who) not in latest_versions, line
    latest_versions.add((date, load, who))
    mast, ends = MASTS[crane], [tuple(map(float, text.split(","))) for text in ends]
    radius = max(math.dist(mast, point) for point in ends)
    assert int(kg) + 150 <= next(most for out, most in CHART if radius <= out + 1e-9), line
    first, last = (math.atan2(y - mast[1], x - mast[0]) for x, y in ends)
    if slew == "slewing clockwise":
        first, last = last, first
    sweep = 0 if slew == "without slewing" else (last - first) % math.tau
    days[date].append(Lift(start, end, mast, first, sweep))


def outline(lift):
    steps = [(lift.sweep * i / 100, 40) for i in range(101)]
    steps += [(turn, out) for turn in (0, lift.sweep) for out in range(40)]
    for turn, out in steps:
        angle = lift.bearing + turn
        yield lift.mast[0] + out * math.cos(angle), lift.mast[1] + out * math.sin(angle)


def covers(lift, point):
    angle = math.atan2(point[1] - lift.mast[1], point[0] - lift.mast[0])
    return math.dist(lift.mast, point) <= 40 and (angle - lift.bearing) % math.tau <= lift.sweep


neighbours = 0
for lifts in days.values():
    for lift in lifts:
        assert not any(-45 <= x <= -30 and -5 <= y <= 5 for x, y in outline(lift)), lift
    for a, b in itertools.permutations(lifts, 2):
        if a.start < b.end and b.start < a.end and math.dist(a.mast, b.mast) <= 80:
            neighbours += 1
            assert a.mast != b.mast and not any(covers(a, point) for point in outline(b)), (a, b)

assert neighbours > REQUESTS / 10, neighbours
