# liftbook

Books crane lifts that trades request by email. It reads an mbox file of requests, checks each lift
against the cranes' load charts and the site's exclusion areas, and books it at the earliest time
in its window when no other jib sweeps the same space. Each requester gets a reply in an outgoing
mbox file: a confirmation, or a refusal with the reason and the earliest slot that would work.

## Running it

    stet build -o tmp/liftbook
    cp -r example tmp/site
    tmp/liftbook --now 2027-01-07T06:30 book tmp/site tmp/site/inbox.mbox tmp/site/outbox.mbox
    tmp/liftbook --now 2027-01-07T06:30 show tmp/site

- `book SITE INBOX OUTBOX` answers the waiting requests, marks them as answered, and prints a line
  for each message. Mail that isn't a request is listed and left for you. If a run fails or is
  interrupted, run it again **before you send the outbox**.
- `show SITE` lists the bookings from today on.
- SITE is a folder with your `site.json`. The tool keeps its bookings there in `diary.json`, so
  don't delete that.
- Times are this machine's local time. `--now` stands in for the clock.
- It exits with 1 if a file can't be used, and with 2 for a wrong command line.

## A request

These lines can come in any order, among other text. The last three may be left out.

    Load: Rebar
    Weight: 1.2 t
    Pick-up: West gate
    Set-down: 12.5, 18
    Window: 09:00-11:00
    Date: 2027-01-08
    Duration: 45 min
    Rigging: 250 kg

A point is a named place, or x, y in metres. The whole lift has to fit in the window. With no date,
it's for the day of the run. To amend a lift, reply with all of its lines, or send them again with
the same load and day.

## The site file

See [example/site.json](example/site.json). Lengths are in metres, with x east and y north.

| Field | Meaning |
|-|-|
| `name`, `email` | Who the replies come from |
| `hours`, `closed` | The working day, and any weekdays with no work |
| `lift_minutes` | How long a lift takes, unless its request says |
| `rigging_kg` | Added to each load, unless its request declares more |
| `cranes` | Each has a `name`, `mast`, `jib` length, optional `min_radius` and `chart`. Each row of a chart gives the most `kg` out to its `radius` |
| `exclusions` | Optional polygons that no jib may pass over |
| `places` | Optional names for points |

## What's proved, and what's only tested

Proved, for the site file and the request as they were read:
- No two bookings have their jibs over the same spot in the same minute, and no crane has two at
  once.
- A lift is only booked or offered on a crane whose chart allows its weight and rigging at both
  ends, and on an arc that touches no edge of an exclusion area. Noticing a crane that stands
  inside an area is only tested.
- A slot that's offered is free, in working hours and not in the past. No crane that can make the
  lift has an earlier one, from the start of the day that was asked for. A lift is only refused if
  none of them has a slot in its window. That the tool doesn't overlook a crane, or see a clash
  between arcs that are apart, is only tested.
- Nobody's booking is removed by a request from another address, or once it has begun.
- A message that the diary has as answered gets no second reply and changes nothing. Replies reach
  the outbox only after the diary is saved, and the inbox is marked only after that. Recognizing a
  second copy of a message is only tested.
- A reply is composed with one recipient, and with the request's Message-ID if a header can hold
  it. Choosing that recipient is only tested.

Only tested: reading mail, requests and the site file; the order of receipt; finding the earlier
version of a request; the replies' words; keeping the rest of each mailbox; and recovery from kills,
power cuts, disk faults and two runs at once. The diary is checked for clashes each time it's read.
