# liftbook

Books crane lifts that trades request by email. It reads an mbox file of requests, checks each lift
against the cranes' load charts and the site's exclusion areas, and books it at the earliest time
in its window when no other jib sweeps the same space. Each requester gets a reply in an outgoing
mbox file: a confirmation, or a refusal with the reason and the earliest slot that would work. That
offer can be held for them, and they can accept it, decline it or cancel a lift in one word.

## Running it

    stet build -o tmp/liftbook
    cp -r example tmp/site
    tmp/liftbook --now 2027-01-07T06:30 book tmp/site tmp/site/inbox.mbox tmp/site/outbox.mbox
    tmp/liftbook --now 2027-01-07T06:30 show tmp/site

- `book SITE INBOX OUTBOX` answers the waiting requests, marks them as answered, and prints a line
  for each hold that has lapsed, and then for each message. Mail that isn't a request or a one-word
  reply is listed and left for you, and so is a message with the id of an answered one but different
  text. If a run fails or is interrupted, run it again **before you send the outbox**.
- A mailbox that's **directly in SITE** is locked while it's read or replaced, by a file with
  `.lock` added to its name, so a program that takes the same lock may deliver mail during a run.
  The tool waits up to five seconds for another program's lock, and then exits with 1 and leaves it
  there. A lock that a killed run left is removed by the next run on that mailbox.
- **A mailbox anywhere else isn't locked,** since the tool may not write beside it. Fetch and send
  its mail **between runs**, or a message that's delivered during one can be lost.
- `show SITE` lists the bookings from today on, and the holds whose deadlines haven't passed.
- SITE is a folder with your `site.json`. The tool keeps its bookings there in `diary.json`, so
  don't delete that.
- Times are this machine's local time. `--now` stands in for the clock.
- It exits with 1 if a file can't be used, and with 2 for a wrong command line.

## A request

These lines can come in any order, among other text. The last three may be left out.

    Load: Rebar
    Weight: 1.2 t
    Pick-up: West gate
    Set-down: 12.5, 18
    Window: 09:00-11:00
    Date: 2027-01-08
    Duration: 45 min
    Rigging: 250 kg

A point is a named place, or x, y in metres. The whole lift has to fit in the window. To amend a
lift, reply with its lines, or send them again with the same load and day.

An amendment that leaves out Rigging, Date or Duration keeps that of the version before it, even if
that was refused, and its reply shows the values used. `Rigging: 0 kg` goes back to the site's
allowance. With no Date, a request is for the day of the run if it replies to no lift, or if that
lift's day has passed.

A reply with a different load renames its lift. But if that's the load and day of another of the
sender's lifts, nothing changes, and they're told to reply to the right message or use another name.
The same goes if it has no Date, and they have that load booked, and not yet begun, on any day.

## Offers and one-word replies

A reply may have one of these words on a line of its own, in any case, with or without a full stop.
It can't have another of them, or any request lines. **The word counts even if a mail program
wrapped it onto its own line,** so "please don't" followed by "cancel." cancels the lift.

| Word | In reply to | What it does |
|-|-|-|
| `Accept` | The refusal with the open offer, or the message that it answered | Asks for the lift at the offered day and time |
| `Decline` | The same | Closes the offer |
| `Cancel` | Any of the lift's messages | Closes any offer, and releases the bookings that haven't begun |

If the site file gives `hold_minutes`, each offer is held for that long, or until its slot starts,
and blocks other lifts as a booking would. The hold lapses in the first run after that, unless its
slot hasn't begun and an acceptance is waiting. No mail is sent about that.

An offer stays open until its lift is declined, cancelled or amended. So an acceptance with no hold
is confirmed if the time is still free and gives the site's notice, and is otherwise refused with a
new offer.

## Notice

If the site file gives `notice_minutes`, no new slot is booked or offered that starts sooner than
that after the run. It's counted on the site's clock, straight through nights and closed days. If
that alone leaves a lift no room in its window, the refusal says that it's too soon.

A lift's own time isn't new. So an offer that's still held can be accepted without notice, and a
repeated or amended lift can keep its booking's start if it runs no longer, though perhaps on
another crane. Setting or raising the notice moves no booking, and Cancel needs none.

**Set `hold_minutes` too.** An offer may give only just enough notice, and unless it's held, it's
then too soon by the time that it's accepted.

## The site file

See [example/site.json](example/site.json). Lengths are in metres, with x east and y north.

| Field | Meaning |
|-|-|
| `name`, `email` | Who the replies come from |
| `hours`, `closed` | The working day, and any weekdays with no work |
| `lift_minutes` | How long a lift takes, unless its request says |
| `rigging_kg` | Added to each load, unless its request declares more |
| `hold_minutes` | Optional. How long an offer is held, from 0 to 10080. With 0 or none, nothing is held |
| `notice_minutes` | Optional. How long after the run a new slot may start at the soonest, from 0 to 10080. With 0 or none, no notice is needed |
| `cranes` | Each has a `name`, `mast`, `jib` length, optional `min_radius` and `chart`. Each row of a chart gives the most `kg` out to its `radius` |
| `exclusions` | Optional polygons that no jib may pass over |
| `places` | Optional names for points |

## What's proved, and what's only tested

The proofs are about the site file, the clock and each message as they were read, and about runs that
don't panic. Each item says where its proof stops.

**Safety**
- No two bookings have their jibs over the same spot in the same minute, and no crane has two at
  once. That's for each crane's mast and jib as they were when the lift was booked. Here and in the
  next item, a hold counts as a booking.
- If the site file has since given a booking's crane another mast or jib, no lift is booked or
  offered with its jib over any spot of that crane's present circle during that booking. Two
  bookings that were both made before the change may still meet.
- A lift is only booked or offered on a crane whose chart allows its weight and rigging at both
  ends. Both ends are within the jib, and neither is inside `min_radius`.
- Its arc touches no edge of an exclusion area, and covers no point inside one.

**Confirmations and refusals**
- A confirmed slot is in the window, as long as the lift, in working hours and not in the past. The
  diary then has it for that requester and that lift.
- Every offer gives the site's notice. So does every confirmed slot, unless that lift had a booking
  or hold with the same start that ran at least as long. Which of those a version may keep is only
  tested, apart from accepting a hold.
- A new lift gets the first slot in its window. That an amended one keeps its time if it can, or
  else gets the first slot, and which crane wins a tie, are only tested.
- A lift, new or amended, is only refused if no crane has a slot in its window. The reason is true,
  as is each crane's being too close, out of reach or overloaded. A crane only counts as excluded if
  both ways round meet an area. Which areas are named is only tested. "Too soon" is given in place
  of "Other lifts" just if the notice alone leaves no room, counting a start that was found to keep.
- The slot that's offered would work, and no earlier one would on any crane, from the start of the
  day that was asked for. If none is offered, there's none. Other lifts' holds count as taken.
- In these, a slot only counts if it gives the notice, or for a booking, has a start that the lift
  may keep. A jib goes the long way round only to avoid an area, and "meet" and "free" are as the
  tool judges them. A changed crane takes up its whole circle. It's proved to miss no contact, and
  to see none between cranes whose circles are apart. That it sees none across any other gap of 5 mm
  or more is only tested.

**Amendments**
- A request is a version of an earlier lift just if it's from the same address, and refers to that
  lift's messages or has its load and day. Collecting the ids that a message has and refers to, and
  choosing between two lifts that match in the same way, are only tested.
- A request is judged by the values that it gave, and otherwise by those of the version that it
  supersedes, or the usual ones for a new lift. What a lift from an older diary hands on, apart from
  its day, is only tested.
- A reply never renames a lift to the load and day of another of its sender's. Nor, with no Date, to
  that of one whose latest day has its booking still to come. It then changes no booking and is
  answered as unreadable. No other request that was read gets that answer.
- The earlier versions' hold goes, and so do their bookings, unless they've begun. This takes it
  that the clock isn't put back, and that nobody edits `diary.json`.
- No other booking or hold goes, even the same requester's, and none is added but the one that's
  confirmed or held.

**Holds and one-word replies**
- An offer is held just if `hold_minutes` is above 0, for that long or until its slot starts. The
  lift's open offer is the one that its latest refusal made.
- A word only acts on a lift of its sender's that it refers to. Accept and Decline only act if the
  closest of that lift's messages that they refer to goes with its open offer. Otherwise nothing
  changes. Choosing between two lifts that it refers to, and the load's name, are only tested.
- An acceptance is for the offer's weight, rigging and ends, and never books another day or time.
  What's said above of safety, confirmations and refusals holds for it too.
- Decline and Cancel close the offer, add no booking, and take nothing from another lift. Decline
  releases no booking, and Cancel none that has begun. The lift keeps its day, rigging and duration,
  which for an older diary's rigging and duration is only tested.
- After Decline the lift has no hold, and after Cancel no booking to come either. Accepting a hold
  books its time whatever the notice, if it hasn't begun, the site file still allows it, and no
  crane with a lift that day has changed. These take the clock and the diary as above. The last also
  takes it that two arcs are judged alike whichever comes first, which is only tested.
- When holds are looked at, just those lapse whose deadline has passed, and that have begun or have
  no acceptance among those that were found. That's before any message is handled, and sends no
  mail. Finding the acceptances in the waiting mail, and looking whenever one is overdue, are only
  tested.

**Replies**
- A message with the sender and id of an answered one gets no reply and changes nothing. If the
  diary has another text for it, it's left for you, and isn't among those to be marked. Any other
  that was read as a person's request or one-word reply gets one reply. Recognizing the same id or
  text is only tested.
- That reply is worded from that request's own decision. It's composed for one recipient, the one
  that was read from the message, and with the message's Message-ID if a header can hold it.
  Choosing between From and Reply-To, and the words themselves, are only tested.
- A run handles every message that it found waiting, and never forgets that one was answered.
  Replies reach the outbox only after the diary is saved, and are kept in the diary until then. The
  inbox is marked only after that. Only `book` changes a file, and each of those steps is given the
  file that was named for it.

**Locks**
- A mailbox is only read or replaced after the locks that were found for it are taken, and before
  they're given up. A lock is only removed just after it was seen to be the tool's own. Finding a
  mailbox's locks, telling whose a lock is, the wait, and leaving none behind are only tested.

**Only tested:** reading mail, requests, words, the site file and the clock, which includes finding
the declared rigging and telling a quote from a request; the order of receipt; saving and reading
the diary; adding a reply to the outbox once; marking the right messages, and keeping the rest of
each mailbox; `show` and the warnings; the report; that a reply shows the values used, and what its
lift has now; mail that's delivered during a run; and recovery from kills, power cuts, disk faults
and two runs at once.

**Checked on every run:** that the site file keeps its rules, such as that a chart allows no more
weight further out, and that no bookings in the diary clash.
