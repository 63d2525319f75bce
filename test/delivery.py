#!/usr/bin/env python3
"""Delivers mail under lock, in two writes, while runs go back to back on real files."""
import json, mailbox, os, subprocess, threading, time

MESSAGES = 1000
INBOX, LOCK = "site/inbox", "site/inbox.lock"


def deliver(number):
    while True:
        try:
            os.close(os.open(LOCK, os.O_CREAT | os.O_EXCL))
            break
        except FileExistsError:
            time.sleep(0.001)

    # Without its last line, the lift would be booked.
    with open(INBOX, "a") as file:
        file.write(f"From ann@trade.example Thu Jan  7 06:00:00 2027\nFrom: ann@trade.example\n"
                   f"Message-ID: <{number}@trade.example>\n\nLoad: L{number}\nWeight: 2 t\n"
                   "Pick-up: 10, 0\nSet-down: 0, 10\nWindow: 09:00-11:00\n")
        file.flush()
        time.sleep(0.001)
        file.write("Rigging: 800 kg\n\n")
    os.remove(LOCK)


def deliver_all():
    for number in range(MESSAGES):
        deliver(number)
        time.sleep(0.003)


def book():
    return subprocess.check_output(
        [os.environ["PROGRAM"], "--now", "2027-01-07T06:30", "book", "site", INBOX, "site/outbox"])


os.mkdir("site")
open(INBOX, "w").close()
with open("site/site.json", "w") as file:
    crane = {"name": "TC1", "mast": {"x": 0, "y": 0}, "jib": 40, "chart": [{"radius": 40, "kg": 2500}]}
    json.dump({"name": "Test", "email": "lifts@site.example", "hours": "07:00-18:00",
               "lift_minutes": 30, "rigging_kg": 150, "cranes": [crane]}, file)

deliverer = threading.Thread(target=deliver_all, daemon=True)
deliverer.start()
report = b""
while deliverer.is_alive():
    report += book()
report += book()

ids = [f"<{number}@trade.example>" for number in range(MESSAGES)]
kept = [(message["Message-ID"], message.get_flags()) for message in mailbox.mbox(INBOX)]
assert kept == [(id, "A") for id in ids], f"{len(kept)} of {MESSAGES} messages were kept"
assert [reply["In-Reply-To"] for reply in mailbox.mbox("site/outbox")] == ids
assert report.count(b"2800 kg with rigging") == MESSAGES
assert sorted(os.listdir("site")) == ["diary.json", "inbox", "outbox", "site.json"]
