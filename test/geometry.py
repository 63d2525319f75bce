"""The large site, and a check of its bookings by geometry that shares nothing with the program's."""
import collections, itertools, math, re

JIB = 40
CHART = [(15, 8000), (25, 4500), (40, 2500)]
MASTS = {f"TC{i + 1}": (50 * (i % 4), 50 * (i // 4)) for i in range(12)}
SCHOOL = [(-45, -5), (-30, -5), (-30, 5), (-45, 5)]

Lift = collections.namedtuple("Lift", "start end mast bearing sweep")
SHOWN = re.compile(
    r"(\S+) (\S+)-(\S+) (\S+) (\S+), (\d+) kg, for (\S+)\. (.+) to (.+), (\D+?)\.(?: Held until .+)?")


def xy(point):
    return {"x": point[0], "y": point[1]}


def site_fields():
    chart = [{"radius": radius, "kg": kg} for radius, kg in CHART]
    return {
        "cranes": [{"name": n, "mast": xy(m), "jib": JIB, "chart": chart} for n, m in MASTS.items()],
        "exclusions": [{"name": "School", "corners": [xy(corner) for corner in SCHOOL]}],
    }


def lifts_by_day(shown):
    """Reads what `show` printed. No lift may be there twice, or be over its crane's chart."""
    days, latest_versions = collections.defaultdict(list), set()
    for line in shown.splitlines():
        date, start, end, crane, load, kg, who, *ends, slew = SHOWN.fullmatch(line).groups()
        assert (date, load, who) not in latest_versions, line
        latest_versions.add((date, load, who))
        mast, ends = MASTS[crane], [tuple(map(float, text.split(","))) for text in ends]
        radius = max(math.dist(mast, point) for point in ends)
        assert int(kg) + 150 <= next(most for out, most in CHART if radius <= out + 1e-9), line
        first, last = (math.atan2(y - mast[1], x - mast[0]) for x, y in ends)
        if slew == "slewing clockwise":
            first, last = last, first
        sweep = 0 if slew == "without slewing" else (last - first) % math.tau
        days[date].append(Lift(start, end, mast, first, sweep))
    return days


def outline(lift):
    steps = [(lift.sweep * i / 100, JIB) for i in range(101)]
    steps += [(turn, out) for turn in (0, lift.sweep) for out in range(JIB)]
    for turn, out in steps:
        angle = lift.bearing + turn
        yield lift.mast[0] + out * math.cos(angle), lift.mast[1] + out * math.sin(angle)


def covers(lift, point):
    angle = math.atan2(point[1] - lift.mast[1], point[0] - lift.mast[0])
    return math.dist(lift.mast, point) <= JIB and (angle - lift.bearing) % math.tau <= lift.sweep


def check_clear(shown):
    """No jib is over the school or another's arc. Returns how many pairs were near enough to meet."""
    neighbours = 0
    for lifts in lifts_by_day(shown).values():
        for lift in lifts:
            assert not any(-45 <= x <= -30 and -5 <= y <= 5 for x, y in outline(lift)), lift
        for a, b in itertools.permutations(lifts, 2):
            if a.start < b.end and b.start < a.end and math.dist(a.mast, b.mast) <= 2 * JIB:
                neighbours += 1
                assert a.mast != b.mast and not any(covers(a, point) for point in outline(b)), (a, b)
    return neighbours
