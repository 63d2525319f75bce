#!/usr/bin/env python3
"""No one message may hold up a run. Each is nearly as large as a header can be, and is timed
against a plain request, on a site that has had many lifts."""
import itertools, os, resource
from common import message, run, write_site

LINES = "Load: {}\nWeight: 99 t\nPick-up: 10, 0\nSet-down: 0, 10\nWindow: 09:00-11:00\n"
numbers = itertools.count()


def request(headers="", body=""):
    number = next(numbers)
    return message("ann", number, LINES.format(number) + body, headers)


def many(pattern, size=900_000):
    return "".join(pattern.format(f"{i:05x}") for i in range(size // len(pattern.format("00000"))))


def cpu_seconds(inbox):
    with open("inbox", "w") as file:
        file.write(inbox)
    before = resource.getrusage(resource.RUSAGE_CHILDREN).ru_utime
    report = run("book", "site", "inbox", "outbox")
    assert report.startswith("ann@trade.example: ") and "left for you" not in report, report[:200]
    os.remove("outbox")
    return resource.getrusage(resource.RUSAGE_CHILDREN).ru_utime - before


write_site()
cpu_seconds("".join(request() for _ in range(5000)))
plain = cpu_seconds(request(body=many("Some words {}\n")))
ID = " <{}>\n"
odd = {
    "references": request(f"References:{many(ID)}"),
    "references and parents": request(
        f"References:{many(' <a{}>' + chr(10), 450_000)}In-Reply-To:{many(ID, 450_000)}"),
    "one parent many times": request(f"In-Reply-To:{many(' <0@trade.example>' + chr(10))}"),
    "own lifts last": request("References:" + "".join(
        f" <{i}@trade.example>\n" for i in range(5000)) + many(ID, 700_000)),
    "fields": request(many("X-{}: a\n")),
    "flags": request(many("X-Keywords: {}\n")),
    "subject": request(f"Subject:{many(' {}' + chr(10))}"),
    "addresses": request(f"Reply-To:{many(' {}@a.example,' + chr(10))}"),
    "labels": request(body=many("Rigging: {} kg\n")),
    "remarks": request(body=many("The rigging date {}:\n")),
    "quoted lines": request(body=many("> {}\n")),
    "one line": request(body=many("rigging {} ") + ":\nend\n"),
    "figures": request(body="Please see to the rigging " + many("{}-") + "\n"),
    "skipped rigging": request(body="From: a@b.example\n" + many("Rigging: 1 kg\nRef: {}\n")),
    "reply": request("In-Reply-To: <0@trade.example>\n", many("Confirmed {}: a\n")),
    "wrapped lines": request("Content-Type: text/plain; format=flowed\n", many("rigging {} \n")),
}

times = {name: round(cpu_seconds(text), 2) for name, text in odd.items()}
print(f"plain: {plain:.2f} s", times)
slow = [name for name, seconds in times.items() if seconds > 1 + 10 * plain]
assert not slow, f"too slow: {slow}"
