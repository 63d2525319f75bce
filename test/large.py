#!/usr/bin/env python3
"""Runs a large mailbox through the built program, and checks what it wrote with Python's own
mail reader and with geometry that shares nothing with the program's."""
import collections, datetime, itertools, json, mailbox, math, os, random, re, subprocess, sys, time

REQUESTS = int(sys.argv[1]) if len(sys.argv) > 1 else 3000
DAYS = REQUESTS // 200 + 1
CHART = [(15, 8000), (25, 4500), (40, 2500)]
MASTS = {f"TC{i + 1}": (50 * (i % 4), 50 * (i // 4)) for i in range(12)}
SCHOOL = [(-45, -5), (-30, -5), (-30, 5), (-45, 5)]
rng = random.Random(1)


def xy(point):
    return {"x": point[0], "y": point[1]}


def run(*arguments, now="2027-01-07T06:30"):
    began = time.time()
    output = subprocess.check_output([os.environ["PROGRAM"], "--now", now, *arguments], text=True)
    print(f"{arguments[0]}: {time.time() - began:.1f} s")
    return output


def write_site(**more):
    chart = [{"radius": radius, "kg": kg} for radius, kg in CHART]
    cranes = [{"name": n, "mast": xy(m), "jib": 40, "chart": chart} for n, m in MASTS.items()]
    with open("site/site.json", "w") as file:
        json.dump({
            "name": "Large", "email": "lifts@site.example", "hours": "07:00-18:00",
            "lift_minutes": 30, "rigging_kg": 150, "cranes": cranes,
            "exclusions": [{"name": "School", "corners": [xy(corner) for corner in SCHOOL]}], **more,
        }, file)


def message(i, body, word=""):
    """Request i, or with a word, its sender's reply to it."""
    parent = f"In-Reply-To: <{i}@trade.example>\n" if word else ""
    return (f"From t{i % 20}@trade.example Thu Jan  7 06:00:00 2027\n"
            f"From: t{i % 20}@trade.example\nMessage-ID: <{word}{i}@trade.example>\n{parent}\n{body}\n\n")


def request(i, load):
    x, y, hour = rng.randint(-25, 170), rng.randint(-20, 120), rng.randint(7, 16)
    date = datetime.date(2027, 1, 7) + datetime.timedelta(rng.randrange(DAYS))
    return message(i, (
        f"Load: {load()}\nWeight: {rng.randint(100, 5000)} kg\nPick-up: {x}, {y}\n"
        f"Set-down: {x + rng.randint(-15, 15)}, {y + rng.randint(-15, 15)}\n"
        f"Date: {date}\nWindow: {hour}:00-{hour + 2}:00"))


def write_inbox(messages):
    with open("inbox", "w") as file:
        file.writelines(messages)


os.mkdir("site")
write_site()
write_inbox(request(i, lambda: f"L{rng.randrange(50)}") for i in range(REQUESTS))
report = run("book", "site", "inbox", "outbox")
assert all(word in report for word in ["confirmed", "Offered", "Released", "School"])
assert run("book", "site", "inbox", "outbox") == ""
assert [m.get_flags() for m in mailbox.mbox("inbox")] == ["A"] * REQUESTS
assert [(m["To"], m["In-Reply-To"], m.defects) for m in mailbox.mbox("outbox")] == [
    (f"t{i % 20}@trade.example", f"<{i}@trade.example>", []) for i in range(REQUESTS)]

Lift = collections.namedtuple("Lift", "start end mast bearing sweep")
LINE = re.compile(r"(\S+) (\S+)-(\S+) (\S+) (\S+), (\d+) kg, for (\S+)\. (.+) to (.+), (\D+)\.")


def lifts_by_day(shown):
    days, latest_versions = collections.defaultdict(list), set()
    for line in shown.splitlines():
        date, start, end, crane, load, kg, who, *ends, slew = LINE.fullmatch(line.split(" Held until")[0]).groups()
        assert (date, load, who) not in latest_versions, line
        latest_versions.add((date, load, who))
        mast, ends = MASTS[crane], [tuple(map(float, text.split(","))) for text in ends]
        radius = max(math.dist(mast, point) for point in ends)
        assert int(kg) + 150 <= next(most for out, most in CHART if radius <= out + 1e-9), line
        first, last = (math.atan2(y - mast[1], x - mast[0]) for x, y in ends)
        if slew == "slewing clockwise":
            first, last = last, first
        sweep = 0 if slew == "without slewing" else (last - first) % math.tau
        days[date].append(Lift(start, end, mast, first, sweep))
    return days


def outline(lift):
    steps = [(lift.sweep * i / 100, 40) for i in range(101)]
    steps += [(turn, out) for turn in (0, lift.sweep) for out in range(40)]
    for turn, out in steps:
        angle = lift.bearing + turn
        yield lift.mast[0] + out * math.cos(angle), lift.mast[1] + out * math.sin(angle)


def covers(lift, point):
    angle = math.atan2(point[1] - lift.mast[1], point[0] - lift.mast[0])
    return math.dist(lift.mast, point) <= 40 and (angle - lift.bearing) % math.tau <= lift.sweep


def check_clear(shown):
    neighbours = 0
    for lifts in lifts_by_day(shown).values():
        for lift in lifts:
            assert not any(-45 <= x <= -30 and -5 <= y <= 5 for x, y in outline(lift)), lift
        for a, b in itertools.permutations(lifts, 2):
            if a.start < b.end and b.start < a.end and math.dist(a.mast, b.mast) <= 80:
                neighbours += 1
                assert a.mast != b.mast and not any(covers(a, point) for point in outline(b)), (a, b)

    assert neighbours > REQUESTS / 10, neighbours


check_clear(run("show", "site"))

# More lifts are asked for, with holds. Once the deadlines have passed, their requesters' words wait
# behind yet more requests.
write_site(hold_minutes=10)
numbers = range(REQUESTS, REQUESTS * 3 // 2)
write_inbox(request(i, lambda: f"H{i}") for i in numbers)
report = run("book", "site", "inbox", "outbox").splitlines()
held = {i: line.split(" Offered ")[1].split(" on ")[1].split(" Held")[0]
        for i, line in zip(numbers, report, strict=True) if "Held until 2027-01-07 06:40." in line}
assert len(held) > REQUESTS / 30, len(held)
shown = run("show", "site")
assert shown.count("Held until") == len(held)
check_clear(shown)

words = {i: rng.choice(["Accept", "Accept", "Decline", "Cancel"]) for i in numbers}
rivals = [request(i, lambda: f"R{i}") for i in range(numbers.stop, numbers.stop + REQUESTS // 4)]
write_inbox(rivals + [message(i, word, word) for i, word in words.items()])
report = run("book", "site", "inbox", "outbox", now="2027-01-07T06:50").splitlines()
accepted = [i for i in held if words[i] == "Accept"]
assert sum(line.startswith("LAPSED") for line in report) == len(held) - len(accepted)
answers = dict(zip(numbers, report[-len(numbers):]))
for i in accepted:
    assert f"confirmed H{i}: " in answers[i] and answers[i].endswith(held[i]), answers[i]
check_clear(run("show", "site", now="2027-01-07T06:50"))

# The site now needs notice, so no slot is given before 09:20.
write_site(hold_minutes=10, notice_minutes=150)
numbers = range(REQUESTS * 2, REQUESTS * 5 // 2)
before = run("show", "site", now="2027-01-07T06:50")
write_inbox(request(i, lambda: f"N{i}") for i in numbers)
report = run("book", "site", "inbox", "outbox", now="2027-01-07T06:50")
assert "as lifts need 150 min of notice" in report and "WARNING" not in report
given = re.findall(r"TC\d+ on \w+ (\S+, \d\d:\d\d)-\d\d:\d\d\.", report)
assert len(given) > REQUESTS / 10 and min(given) >= "2027-01-07, 09:20", min(given)
shown = run("show", "site", now="2027-01-07T06:50")
assert set(before.splitlines()) <= set(shown.splitlines())

# The holds can be accepted although the notice has been raised to a week.
write_site(hold_minutes=10, notice_minutes=10080)
held = {i: line.split(" Offered ")[1].split(" on ")[1].split(" Held")[0]
        for i, line in zip(numbers, report.splitlines(), strict=True) if "Held until" in line}
assert len(held) > REQUESTS / 30, len(held)
write_inbox(message(i, "Accept", "Accept") for i in held)
report = run("book", "site", "inbox", "outbox", now="2027-01-07T07:00").splitlines()
for (i, slot), line in zip(held.items(), report, strict=True):
    assert f"confirmed N{i}: " in line and line.endswith(slot), line
check_clear(run("show", "site", now="2027-01-07T07:00"))

# With no holds, an offer can still be taken inside the notice, but only on its own crane.
write_site(notice_minutes=45)
numbers = range(REQUESTS * 3, REQUESTS * 7 // 2)
write_inbox(request(i, lambda: f"U{i}") for i in numbers)
report = dict(zip(numbers, run("book", "site", "inbox", "outbox", now="2027-01-07T07:00").splitlines()))
offered = {i: line.split(" Offered ")[1] for i, line in report.items() if " Offered " in line}
write_site(notice_minutes=10080)
write_inbox(message(i, "Accept", "Accept") for i in offered)
answers = run("book", "site", "inbox", "outbox", now="2027-01-07T07:05").splitlines()
answers = [line for line in answers if not line.startswith("LAPSED")]
taken = [(i, line) for i, line in zip(offered, answers, strict=True) if ": confirmed " in line]
assert taken and not any("too soon" in line for line in answers)
for i, line in taken:
    assert line.endswith(offered[i]) or offered[i].split(" on ")[1].split()[1] >= "2027-01-14", line

# Lifts are booked on empty days. Once they've begun, repeating their requests changes nothing.
write_site()
numbers = range(REQUESTS * 4, REQUESTS * 9 // 2)
asked = {i: request(i, lambda: f"U{i}").replace("Date: 2027", "Date: 2029") for i in numbers}
write_inbox(asked.values())
report = dict(zip(numbers, run("book", "site", "inbox", "outbox", now="2027-01-07T07:05").splitlines()))
booked = {i: line.split(": ")[2][:-1] for i, line in report.items() if ": confirmed " in line}
assert len(booked) > REQUESTS / 30, len(booked)
before = run("show", "site", now="2027-01-07T07:05")
write_inbox(asked[i].replace("Message-ID: <", "Message-ID: <again") for i in booked)
answers = run("book", "site", "inbox", "outbox", now="2037-01-07T07:05").splitlines()
assert answers == [f"t{i % 20}@trade.example: nothing more to book for U{i}: {slot} has begun."
                   for i, slot in booked.items()]
assert run("show", "site", now="2027-01-07T07:05") == before
