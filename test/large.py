#!/usr/bin/env python3
"""Runs large mailboxes through the built program, and checks what it wrote with Python's own mail
reader and with geometry.py. The stages share one diary, and each starts where the last left it."""
import collections, datetime, mailbox, random, re, sys, time
import common, geometry

REQUESTS = int(sys.argv[1]) if len(sys.argv) > 1 else 3000
DAYS = REQUESTS // 200 + 1
rng = random.Random(1)

# As in "TC1", "Thursday" and "2027-01-07, 09:00-09:30".
Slot = collections.namedtuple("Slot", "crane weekday when")
SLOT = r"(?P<crane>TC\d+) on (?P<weekday>\w+) (?P<when>\S+, \d\d:\d\d-\d\d:\d\d)"


class Answer:
    """A line of the report. A slot or a deadline that it doesn't give is None."""

    def __init__(self, line):
        self.line = line
        self.booked = self.slot(rf": confirmed \S+: {SLOT}\.$")  # with nothing released
        self.offered = self.slot(rf" Offered {SLOT}\.")
        self.begun = self.slot(rf": nothing more to book for \S+: {SLOT} has begun\.$")
        held = re.search(r" Held until (\S+ \S+)\.", line)
        self.held_until = held and held[1]

    def slot(self, pattern):
        found = re.search(pattern, self.line)
        return found and Slot(**found.groupdict())

    def confirms(self, load, when):
        return f": confirmed {load}: " in self.line and self.booked and self.booked.when == when


def at(clock):
    return f"2027-01-07T{clock}"


def sender(i):
    return f"t{i % 20}"


def write_site(**more):
    common.write_site(**geometry.site_fields(), **more)


def request(i, load=None):
    """Request i, for a random lift. With no load, it's one of fifty, so it often amends another."""
    x, y, hour = rng.randint(-25, 170), rng.randint(-20, 120), rng.randint(7, 16)
    date = datetime.date(2027, 1, 7) + datetime.timedelta(rng.randrange(DAYS))
    return common.message(sender(i), i, (
        f"Load: {load or f'L{rng.randrange(50)}'}\nWeight: {rng.randint(100, 5000)} kg\n"
        f"Pick-up: {x}, {y}\nSet-down: {x + rng.randint(-15, 15)}, {y + rng.randint(-15, 15)}\n"
        f"Date: {date}\nWindow: {hour}:00-{hour + 2}:00\n"))


def new_requests(prefix, first, count=REQUESTS // 2):
    """Requests by their numbers, each with a load of its own."""
    return {i: request(i, f"{prefix}{i}") for i in range(first, first + count)}


def reply(i, word):
    return common.message(sender(i), f"{word}{i}", f"{word}\n", f"In-Reply-To: <{i}@trade.example>\n")


def run(*arguments, now):
    began = time.time()
    output = common.run(*arguments, now=now)
    print(f"{arguments[0]}: {time.time() - began:.1f} s")
    return output


def book_with_lapses(messages, now):
    """Returns each message's answer by its number, and how many holds lapsed. Any other line in
    the report, such as a warning, is a failure."""
    with open("inbox", "w") as file:
        file.writelines(messages.values())
    report = run("book", "site", "inbox", "outbox", now=now).splitlines()
    answers = [Answer(line) for line in report if not line.startswith("LAPSED")]
    return dict(zip(messages, answers, strict=True)), len(report) - len(answers)


def book(messages, now):
    answers, lapsed = book_with_lapses(messages, now)
    assert lapsed == 0, lapsed
    return answers


def show(now):
    return run("show", "site", now=now)


def check_clear(shown):
    neighbours = geometry.check_clear(shown)
    assert neighbours > REQUESTS / 10, neighbours


def some_say(answers, words):
    return any(words in answer.line for answer in answers.values())


def each_request_is_answered_once():
    write_site()
    answers = book({i: request(i) for i in range(REQUESTS)}, at("06:30"))
    assert all(some_say(answers, word) for word in ["confirmed", "Offered", "Released", "School"])
    assert run("book", "site", "inbox", "outbox", now=at("06:30")) == ""
    assert [m.get_flags() for m in mailbox.mbox("inbox")] == ["A"] * REQUESTS
    assert [(m["To"], m["In-Reply-To"], m.defects) for m in mailbox.mbox("outbox")] == [
        (f"{sender(i)}@trade.example", f"<{i}@trade.example>", []) for i in range(REQUESTS)]
    check_clear(show(at("06:30")))


def accepted_holds_outlast_their_deadlines():
    write_site(hold_minutes=10)
    offers = book(new_requests("H", REQUESTS), at("06:30"))
    held = {i: answer.offered for i, answer in offers.items() if answer.held_until == "2027-01-07 06:40"}
    assert len(held) > REQUESTS / 30, len(held)
    shown = show(at("06:30"))
    assert shown.count("Held until") == len(held)
    check_clear(shown)

    # The deadlines have passed, and the words wait behind yet more requests.
    words = {i: rng.choice(["Accept", "Accept", "Decline", "Cancel"]) for i in offers}
    rivals = new_requests("R", REQUESTS * 3 // 2, REQUESTS // 4)
    replies = {i: reply(i, word) for i, word in words.items()}
    answers, lapsed = book_with_lapses(rivals | replies, at("06:50"))
    accepted = [i for i in held if words[i] == "Accept"]
    assert lapsed == len(held) - len(accepted)
    for i in accepted:
        assert answers[i].confirms(f"H{i}", held[i].when), answers[i].line
    check_clear(show(at("06:50")))


def new_slots_give_notice():
    """Returns the slots that are now held, by their requests' numbers."""
    write_site(hold_minutes=10, notice_minutes=150)
    before = show(at("06:50"))
    answers = book(new_requests("N", REQUESTS * 2), at("06:50"))
    assert some_say(answers, "as lifts need 150 min of notice") and not some_say(answers, "Released")
    given = [slot.when for answer in answers.values() if (slot := answer.booked or answer.offered)]
    assert len(given) > REQUESTS / 10 and min(given) >= "2027-01-07, 09:20", min(given)
    assert set(before.splitlines()) <= set(show(at("06:50")).splitlines())
    return {i: answer.offered for i, answer in answers.items() if answer.held_until}


def holds_are_accepted_despite_a_week_of_notice(held):
    assert len(held) > REQUESTS / 30, len(held)
    write_site(hold_minutes=10, notice_minutes=10080)
    answers = book({i: reply(i, "Accept") for i in held}, at("07:00"))
    for i, slot in held.items():
        assert answers[i].confirms(f"N{i}", slot.when), answers[i].line
    check_clear(show(at("07:00")))


def unheld_offers_stay_on_their_cranes_inside_the_notice():
    write_site(notice_minutes=45)
    offers = book(new_requests("U", REQUESTS * 3), at("07:00"))
    offered = {i: answer.offered for i, answer in offers.items() if answer.offered}
    write_site(notice_minutes=10080)
    answers, _ = book_with_lapses({i: reply(i, "Accept") for i in offered}, at("07:05"))
    taken = {i: answer for i, answer in answers.items() if ": confirmed " in answer.line}
    assert taken and not some_say(answers, "too soon")
    for i, answer in taken.items():
        assert answer.booked == offered[i] or offered[i].when >= "2027-01-14", answer.line


def repeats_of_begun_lifts_change_nothing():
    write_site()

    # These days are still empty.
    asked = {i: text.replace("Date: 2027", "Date: 2029")
             for i, text in new_requests("U", REQUESTS * 4).items()}
    booked = {i: answer.booked for i, answer in book(asked, at("07:05")).items() if answer.booked}
    assert len(booked) > REQUESTS / 30, len(booked)
    before = show(at("07:05"))
    again = {i: asked[i].replace("Message-ID: <", "Message-ID: <again") for i in booked}
    for i, answer in book(again, "2037-01-07T07:05").items():
        assert answer.line.startswith(f"{sender(i)}@trade.example: nothing more to book for U{i}: ")
        assert answer.begun == booked[i], answer.line
    assert show(at("07:05")) == before


each_request_is_answered_once()
accepted_holds_outlast_their_deadlines()
holds_are_accepted_despite_a_week_of_notice(new_slots_give_notice())
unheld_offers_stay_on_their_cranes_inside_the_notice()
repeats_of_begun_lifts_change_nothing()
