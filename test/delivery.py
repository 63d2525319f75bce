#!/usr/bin/env python3
"""Delivers mail under lock, in two writes, while runs go back to back on real files."""
import mailbox, os, threading, time
from common import message, run, write_site

MESSAGES = 1000
INBOX, LOCK = "site/inbox", "site/inbox.lock"


def deliver(number):
    while True:
        try:
            os.close(os.open(LOCK, os.O_CREAT | os.O_EXCL))
            break
        except FileExistsError:
            time.sleep(0.001)

    # Without its last line, the lift would be booked.
    with open(INBOX, "a") as file:
        file.write(message("ann", number, f"Load: L{number}\nWeight: 2 t\n"
                           "Pick-up: 10, 0\nSet-down: 0, 10\nWindow: 09:00-11:00"))
        file.flush()
        time.sleep(0.001)
        file.write("Rigging: 800 kg\n\n")
    os.remove(LOCK)


def deliver_all():
    for number in range(MESSAGES):
        deliver(number)
        time.sleep(0.003)


def book():
    return run("book", "site", INBOX, "site/outbox")


write_site()
open(INBOX, "w").close()
deliverer = threading.Thread(target=deliver_all, daemon=True)
deliverer.start()
report = ""
while deliverer.is_alive():
    report += book()
report += book()

ids = [f"<{number}@trade.example>" for number in range(MESSAGES)]
kept = [(request["Message-ID"], request.get_flags()) for request in mailbox.mbox(INBOX)]
assert kept == [(id, "A") for id in ids], f"{len(kept)} of {MESSAGES} messages were kept"
assert [reply["In-Reply-To"] for reply in mailbox.mbox("site/outbox")] == ids
assert report.count("2800 kg with rigging") == MESSAGES
assert sorted(os.listdir("site")) == ["diary.json", "inbox", "outbox", "site.json"]
