# liftbook

Books crane lifts that trades request by email. It reads an mbox file of requests, checks each lift
against the cranes' load charts and the site's exclusion areas, and books it at the earliest time
in its window when no other jib sweeps the same space. Each requester gets a reply in an outgoing
mbox file: a confirmation, or a refusal with the reason and the earliest slot that would work. That
offer can be held for them, and they can accept it, decline it or cancel a lift in one word.

## Running it

    stet build -o tmp/liftbook
    cp -r example tmp/site
    tmp/liftbook --now 2027-01-07T06:30 book tmp/site tmp/site/inbox.mbox tmp/site/outbox.mbox
    tmp/liftbook --now 2027-01-07T06:30 show tmp/site

- `book SITE INBOX OUTBOX` answers the waiting requests, marks them as answered, and prints a line
  for each hold that has lapsed, and then for each message. Mail that isn't a request or a one-word
  reply is listed and left for you, and so is a message with the id of an answered one but different
  text. If a run fails or is interrupted, run it again **before you send the outbox**.
- A mailbox that's **directly in SITE** is locked while it's read or replaced, by a file with
  `.lock` added to its name, so a program that takes the same lock may deliver mail during a run.
  The tool waits up to five seconds for another program's lock, and then exits with 1 and leaves it
  there. A lock that a killed run left is removed by the next run on that mailbox.
- **A mailbox anywhere else isn't locked,** since the tool may not write beside it. Fetch and send
  its mail **between runs**, or a message that's delivered during one can be lost.
- `show SITE` lists the bookings from today on, and the holds whose deadlines haven't passed.
- SITE is a folder with your `site.json`. The tool keeps its bookings there in `diary.json`, so
  don't delete that.
- Times are this machine's local time. `--now` stands in for the clock.
- It exits with 1 if a file can't be used, and with 2 for a wrong command line.

## A request

These lines can come in any order, among other text. The last three may be left out.

    Load: Rebar
    Weight: 1.2 t
    Pick-up: West gate
    Set-down: 12.5, 18
    Window: 09:00-11:00
    Date: 2027-01-08
    Duration: 45 min
    Rigging: 250 kg

A point is a named place, or x, y in metres. The whole lift has to fit in the window. To amend a
lift, reply with its lines, or send them again with the same load and day.

An amendment that leaves out Rigging, Date or Duration keeps that of the version before it, even if
that was refused, and its reply shows the values used. `Rigging: 0 kg` goes back to the site's
allowance. With no Date, a request is for the day of the run if it replies to no lift, or if that
lift's day has passed.

A reply with a different load renames its lift. But if that's the load and day of another of the
sender's lifts, nothing changes, and they're told to reply to the right message or use another name.
The same goes if it has no Date, and they have that load booked, and not yet begun, on any day.

A request changes nothing if a booking of its lift has begun, or is over, that lies in its window
and has the same load, weight, rigging, ends, day and duration. The report says that there's nothing
more to book. A further lift needs another name or a later window.

## Rigging that's queried

A request with no Rigging line of its own can't be read if one of these seems to give it. The reply
quotes that line, and adding a Rigging line puts it right.

1. An unquoted line with no label of ours that has the word rigging among its first three, and after
   it a figure with a unit or with no other words, as in `Extra rigging 800`.
2. An unquoted line that begins with that word and has a figure, as in `Rigging is 2000`.
3. An unquoted line, even the Load line, that has that word and a weight with its unit, in either
   order, as in `Plus 2000 kg of rigging`.
4. A Rigging line without > that was taken for part of a quote, if it has a figure or a unit but
   can't be read, as in `Rigging: 2000`. The advice in our own answers doesn't count.
5. A Rigging line like that which can be read, if it gives more than would be counted.

An Accept with one of the first three is answered as asking for more than one thing.

**Limits.** Rigging is missed, and **a crane can be overloaded,** if it's given:
- without the word, as in `Spreader beam: 2 t`, or with it misspelled;
- in words, as in `two tonnes of rigging`, or with no known unit, as in `Plus 2000 of rigging`;
- with the word and the weight on different lines, unless format=flowed joins them;
- in other words beside a Rigging line, as with `Extra rigging: 1900 kg` after `Rigging: 100 kg`;
- on a line marked with >, or in other words in what's taken for a quote;
- on a Rigging line in a quote below an Accept, or below the request's own Rigging line.

A harmless line can be queried too, such as `Rigging crew arrives at 08:30`, a rigging firm's
signature, or our own `1350 kg with rigging` if it's pasted into a new message.

## Quotes and wrapped lines

Quoted lines aren't read. They're those marked with >, and **all that follows** any of these:
- A mail header's `From:` line.
- A line that ends in a colon and has an address, a year and a time, like `On 7 Jan 2027 at 06:30,
  Ann <ann@steel.example> wrote:`, unless > marks come next.
- In a message that replies to another, the first line of any of our answers, such as
  `Confirmed: Rebar`.

**Limits.** The last rule needs an In-Reply-To or References field, and that line as we wrote it, on
a line of its own. If it was cut, changed or given another mark than >, **the quote is read as the
sender's own words** unless another rule finds it. So is a quote of their own earlier request, and
any header above our answer. And a remark that looks like one of these, such as `Confirmed: the
lorry is here at 8` in a reply, hides all below it. A Date or Duration there is then dropped without
a word.

In format=flowed mail, wrapped lines are joined before any of this. In other mail they aren't.

## Offers and one-word replies

A reply may have one of these words on a line of its own, in any case, with or without a full stop.
It can't have another of them, or any request lines. **The word counts even if a mail program
wrapped it onto its own line,** unless the mail is format=flowed. So "please don't" followed by
"cancel." cancels the lift.

| Word | In reply to | What it does |
|-|-|-|
| `Accept` | The refusal with the open offer, or the message that it answered | Asks for the lift at the offered day and time |
| `Decline` | The same | Closes the offer |
| `Cancel` | Any of the lift's messages | Closes any offer, and releases the bookings that haven't begun |

If the site file gives `hold_minutes`, each offer is held for that long, or until its slot starts,
and blocks other lifts as a booking would. The hold lapses in the first run after that, unless its
slot hasn't begun and an acceptance is waiting. No mail is sent about that.

An offer stays open until its lift is declined, cancelled or amended. So an acceptance with no hold
is confirmed if the time is still free and hasn't begun, and is otherwise refused with a new offer.

## Notice

If the site file gives `notice_minutes`, no new slot is booked or offered that starts sooner than
that after the run. It's counted on the site's clock, straight through nights and closed days. If
that alone leaves a lift no room in its window, the refusal says that it's too soon.

A lift's own time isn't new, **on that same crane.** So any open offer, held or not, can be taken
without notice, by Accept or its own lines. And a repeated or amended lift can keep its booking's
start if it runs no longer. On another crane, either needs the notice. Setting or raising the notice
moves no booking, and Cancel needs none.

## The site file

See [example/site.json](example/site.json). Lengths are in metres, with x east and y north.

| Field | Meaning |
|-|-|
| `name`, `email` | Who the replies come from |
| `hours`, `closed` | The working day, and any weekdays with no work |
| `lift_minutes` | How long a lift takes, unless its request says |
| `rigging_kg` | Added to each load, unless its request declares more |
| `hold_minutes` | Optional. How long an offer is held, from 0 to 10080. With 0 or none, nothing is held |
| `notice_minutes` | Optional. How long after the run a new slot may start at the soonest, from 0 to 10080. With 0 or none, no notice is needed |
| `cranes` | Each has a `name`, `mast`, `jib` length, optional `min_radius` and `chart`. Each row of a chart gives the most `kg` out to its `radius` |
| `exclusions` | Optional polygons that no jib may pass over |
| `places` | Optional names for points |

## What's proved, and what's only tested

The proofs start from the site file, the clock and each message **as the tool read them,** and cover
runs that don't panic. Reading is only tested, so a lift can be overloaded if its Rigging line was
missed. A sender is just a From address, which anyone can forge.

**Safety.** Here a hold counts as a booking.
- No two bookings have their jibs over the same spot in the same minute, and no crane has two at
  once. That's for each mast and jib as they were when the lift was booked.
- If a booking's crane has since been given another mast or jib, under the same name, new bookings
  and offers keep out of its whole present circle during that booking. Two bookings that were both
  made before the change may still meet.
- A lift is only booked or offered on a crane whose chart allows its weight and rigging at both
  ends. Both ends are within the jib, and neither is inside `min_radius`.
- Its jib doesn't pass over or touch an exclusion area.

**Confirmations and refusals**
- A confirmed slot is in the window, as long as the lift, in working hours and not in the past. The
  diary then has it for that requester and that lift.
- Every offer gives the site's notice. So does every confirmed slot, unless that lift already had a
  booking or an open offer with the same start, on the same crane, that ran at least as long.
- Asking for just the time of the lift's open offer is confirmed whatever the notice, if that slot
  is free, hasn't begun and is still allowed by the site file. A held one is covered below.
- A new lift gets the first free slot in its window that gives the notice.
- A lift, new or amended, is only refused if no crane has such a slot, and the reason that's given
  is true. It's "too soon" and not "Other lifts" just if the notice alone leaves no room. A time
  that the lift may keep counts as room.
- An offered slot works when it's offered. No earlier one that gives the notice would, on any crane,
  from the start of the day that was asked for. If none is offered, there's none. Other lifts' holds
  count as taken.

These count a jib as going the long way round only to avoid an exclusion area. They also rely on the
tool's own check of what's in a jib's way. That's proved to miss no contact, and to see none between
cranes whose circles are apart. It's only tested that any other gap of 5 mm or more counts as clear.

Also only tested: finding the time that an amended lift may keep, and giving it that or else the
first slot; which crane wins a tie; and which exclusion areas a refusal names.

**Amendments**
- A request amends an earlier lift just if it has the same sender, and either replies to one of that
  lift's messages, has its load and day, or is the same as the request that got its booking. That's
  unless it's queried, or is a repeat as below.
- It's judged by the values that it gives. The rest come from the version before it, or are the
  usual ones for a new lift.
- A reply can't rename a lift to the load and day of another of its sender's lifts. With no Date, it
  also can't rename it to a load that they have booked and not yet begun. Just those replies are
  answered as naming another lift, and they change no booking.
- An amendment releases the lift's hold, and its bookings that haven't begun.
- No request takes anything from another lift, or adds a booking or hold that its reply doesn't
  give.

**Repeats and skipped rigging**
- A request is answered with nothing more to book just if its lift has a booking that has begun, and
  that either lies in its window with the same values or was got by the same request. Nothing then
  changes, except that it and its answer count among the lift's messages.
- Repeating the request that got a booking, for the same day, either changes no booking or takes the
  place of one that it got. That leaves out a copy that replies to another lift, and bookings from
  an older diary, which are only matched by their values.
- A request with no Rigging line is never booked, or offered a slot, with less rigging than was
  found on a skipped one. Finding those lines is only tested, and so is that a request isn't queried
  if its lift hands on enough.

**Holds and one-word replies**
- An offer is held just if `hold_minutes` is above 0, for that long or until its slot starts.
- A word only acts on a lift of its sender's that it replies to. Accept and Decline also have to
  reply to the refusal with the open offer, or to the message that it answered. Otherwise nothing
  changes.
- Accept asks for the offer's weight, rigging and ends, and never books another day or time. The
  rules above on safety, confirmations and refusals hold for it too.
- Accepting a hold books its time whatever the notice, if it hasn't begun, the site file still
  allows it, and no crane with a lift that day has changed. This assumes that two arcs are judged
  alike whichever comes first, which is only tested.
- Decline closes the offer and ends its hold, and releases no booking. Cancel does the same, but
  releases the lift's bookings that haven't begun. Neither adds a booking, takes anything from
  another lift, or forgets the lift's day, rigging or duration.
- A hold only lapses after its deadline, and not if an acceptance was found waiting and its slot
  hasn't begun. Holds lapse before any message is handled, and no mail is sent about it.

The rules on amendments, repeats and words assume that the clock isn't put back, and that nobody
edits `diary.json`. These parts of them are only tested:
- Finding which messages a reply refers to, and choosing between two lifts that match equally well.
- That each word leads to its own action and no other, with the run's site file and time.
- That every overdue hold is looked at, by the run's time, and that waiting acceptances are found.
- The load's name in the answer to a word, and the rigging and duration of an older diary's lifts.

**Replies**
- A run handles every message that it found waiting. Each that's read as a person's request or
  one-word reply gets one reply, and no run forgets that it has.
- A later message with the same sender and id gets no reply and changes nothing. If its text
  differs, it's left for you. Recognizing the same id or text is only tested.
- A reply is worded from that message's own decision. It has one recipient, and refers to the
  message's Message-ID if a header can hold it. Choosing between From and Reply-To, and the words
  themselves, are only tested.
- The diary is saved before replies go to the outbox, and keeps them until they have. Only then is
  the inbox marked. Only `book` changes a file, and it never mixes up the files that you named.

**Locks**
- A mailbox is only read or replaced while the tool holds the locks that it found for it. A lock is
  only removed just after it was seen to be the tool's own. Finding a mailbox's locks, telling whose
  a lock is, the wait, and leaving none behind are only tested.

**Only tested:** reading mail, requests, words, the site file and the clock, which includes finding
the declared rigging, joining wrapped lines and telling a quote from a request; the order of
receipt; saving and reading the diary; adding a reply to the outbox once; marking the right
messages, and keeping the rest of each mailbox; `show` and the warnings; the report; that a reply
shows the values used, and what its lift has now; mail that's delivered during a run; and recovery
from kills, power cuts, disk faults and two runs at once.

**Checked on every run:** that the site file keeps its rules, such as that a chart allows no more
weight further out, and that no bookings in the diary clash.
