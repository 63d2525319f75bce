#!/usr/bin/env python3
"""No one message may hold up a run. Each is nearly as large as a header can be, and is timed
against a plain request, on a site that has had many lifts."""
import itertools, json, os, resource, subprocess

LINES = "Load: {}\nWeight: 99 t\nPick-up: 10, 0\nSet-down: 0, 10\nWindow: 09:00-11:00\n"
numbers = itertools.count()


def message(headers="", body=""):
    number = next(numbers)
    return (f"From ann@trade.example Thu Jan  7 06:00:00 2027\nFrom: ann@trade.example\n"
            f"Message-ID: <{number}@trade.example>\n{headers}\n{LINES.format(number)}{body}\n")


def many(pattern, size=900_000):
    return "".join(pattern.format(f"{i:05x}") for i in range(size // len(pattern.format("00000"))))


def cpu_seconds(inbox):
    with open("inbox", "w") as file:
        file.write(inbox)
    before = resource.getrusage(resource.RUSAGE_CHILDREN).ru_utime
    report = subprocess.check_output(
        [os.environ["PROGRAM"], "--now", "2027-01-07T06:30", "book", "site", "inbox", "outbox"])
    assert report.startswith(b"ann@trade.example: ") and b"left for you" not in report, report[:200]
    os.remove("outbox")
    return resource.getrusage(resource.RUSAGE_CHILDREN).ru_utime - before


os.mkdir("site")
with open("site/site.json", "w") as file:
    crane = {"name": "TC1", "mast": {"x": 0, "y": 0}, "jib": 40, "chart": [{"radius": 40, "kg": 2500}]}
    json.dump({"name": "Test", "email": "lifts@site.example", "hours": "07:00-18:00",
               "lift_minutes": 30, "rigging_kg": 150, "cranes": [crane]}, file)

cpu_seconds("".join(message() for _ in range(5000)))
plain = cpu_seconds(message(body=many("Some words {}\n")))
ID = " <{}>\n"
odd = {
    "references": message(f"References:{many(ID)}"),
    "references and parents": message(
        f"References:{many(' <a{}>' + chr(10), 450_000)}In-Reply-To:{many(ID, 450_000)}"),
    "one parent many times": message(f"In-Reply-To:{many(' <0@trade.example>' + chr(10))}"),
    "own lifts last": message("References:" + "".join(
        f" <{i}@trade.example>\n" for i in range(5000)) + many(ID, 700_000)),
    "fields": message(many("X-{}: a\n")),
    "flags": message(many("X-Keywords: {}\n")),
    "subject": message(f"Subject:{many(' {}' + chr(10))}"),
    "addresses": message(f"Reply-To:{many(' {}@a.example,' + chr(10))}"),
    "labels": message(body=many("Rigging: {} kg\n")),
    "remarks": message(body=many("The rigging date {}:\n")),
    "quoted lines": message(body=many("> {}\n")),
    "one line": message(body=many("rigging {} ") + ":\nend\n"),
    "figures": message(body="Please see to the rigging " + many("{}-") + "\n"),
    "skipped rigging": message(body="From: a@b.example\n" + many("Rigging: 1 kg\nRef: {}\n")),
    "reply": message("In-Reply-To: <0@trade.example>\n", many("Confirmed {}: a\n")),
    "wrapped lines": message("Content-Type: text/plain; format=flowed\n", many("rigging {} \n")),
}

times = {name: round(cpu_seconds(text), 2) for name, text in odd.items()}
print(f"plain: {plain:.2f} s", times)
slow = [name for name, seconds in times.items() if seconds > 1 + 10 * plain]
assert not slow, f"too slow: {slow}"
