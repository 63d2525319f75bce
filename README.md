# liftbook

liftbook books crane lifts on a building site. Trades ask for lifts by email, and the lift
coordinator runs it over the morning's mailbox. It checks each lift against the cranes' load charts
and the site's exclusion areas, and books it at the earliest time in its window when no other jib
sweeps the same space. It then writes each requester a reply, which is either a confirmation, or a
refusal with the reason and the earliest slot that would work.

It can misread a message, and a few mistakes of that kind can overload a crane, so read
[Limits](#limits) before you rely on it.

## Booking the morning's mail

These commands build the tool, and answer the four requests in
[example/inbox.mbox](example/inbox.mbox). They work on a copy, since a run changes its files.

    stet build -o tmp/liftbook
    rm -rf tmp/site && cp -r example tmp/site
    tmp/liftbook --now 2027-01-07T06:30 book tmp/site tmp/site/inbox.mbox tmp/site/outbox.mbox

The last one prints a line for each message. Ann's second message moves her first lift.

    ann@steelfix.example: confirmed Rebar: TC1 on Thursday 2027-01-07, 09:00-09:30.
    bob@blockwork.example: refused Blocks: Other lifts leave no 30 min free in 09:00-09:45 on Thursday 2027-01-07. Offered TC2 on Thursday 2027-01-07, 07:00-07:30.
    cat@plant.example: refused Chiller: No crane can make this lift. TC1: 4650 kg with rigging is over its 4500 kg at 22.4 m. TC2: 53.9 m is out of reach.
    ann@steelfix.example: confirmed Rebar: TC1 on Thursday 2027-01-07, 10:30-11:00. Released Rebar, TC1 on Thursday 2027-01-07, 09:00-09:30.

The replies are now in tmp/site/outbox.mbox, for your mail program to send. This is Bob's:

    Refused: Blocks
    Other lifts leave no 30 min free in 09:00-09:45 on Thursday 2027-01-07.

    The earliest slot that would work is:
    TC2 on Thursday 2027-01-07, 07:00-07:30

    It isn't held for you.
    To take it, reply with just the word Accept.
    To turn it down, reply with just the word Decline, or Cancel.
    To ask for something else, reply with these lines, as they should be.

    Load: Blocks
    Weight: 900 kg
    Pick-up: East gate
    Set-down: Core B
    Date: 2027-01-07
    Window: 07:00-07:30
    Duration: 30 min

To see what's booked, run `tmp/liftbook --now 2027-01-07T06:30 show tmp/site`, which prints this:

    2027-01-07 10:30-11:00 TC1 Rebar, 1200 kg, for ann@steelfix.example. West gate to Core A, slewing anticlockwise.

On your own site, leave out `--now`, which stands in for the clock. Times are then this machine's
local time.

- `book SITE INBOX OUTBOX` answers the waiting requests, and marks them as answered so that the next
  run skips them. Mail that isn't a request or a one-word reply is listed and left for you. If a run
  fails or is interrupted, run it again **before you send the outbox**.
- `show SITE` lists the bookings from today on, and the holds whose deadlines haven't passed.
- SITE is a folder with your `site.json`. The tool keeps its bookings there in `diary.json`, so
  don't delete that. Keep the mailboxes there too, where the tool can lock them.
- The tool exits with 1 if a file can't be used, and with 2 for a wrong command line.

## What trades send

A request has these lines, in any order and among any other text. The last three may be left out.

    Load: Rebar
    Weight: 1.2 t
    Pick-up: West gate
    Set-down: 12.5, 18
    Window: 09:00-11:00
    Date: 2027-01-08
    Duration: 45 min
    Rigging: 250 kg

A weight needs its unit, and kilograms are whole. A point is a named place, or x, y in metres. The
whole lift has to fit in the window. A request that can't be read is told why, and changes nothing.

To amend a lift, its sender replies with all its lines, or sends them again with the same load and
day. So two lifts on one day need different names. An amendment releases the earlier booking even if
it's refused, unless that booking has begun.

They can also reply with one of these words on a line of its own, in any case, with or without a
full stop. The reply can't have another of the words, or any request lines.

| Word | In reply to | What it does |
|-|-|-|
| `Accept` | The refusal with the open offer, or the message that it answered | Asks for the lift at the offered day and time |
| `Decline` | The same | Closes the offer |
| `Cancel` | Any of the lift's messages | Closes any offer, and releases the bookings that haven't begun |

## The site file

Start from [example/site.json](example/site.json). Lengths are in metres, with x east and y north.

| Field | Meaning |
|-|-|
| `name`, `email` | Who the replies come from |
| `hours`, `closed` | The working day, and any weekdays with no work |
| `lift_minutes` | How long a lift takes, unless its request says |
| `rigging_kg` | Added to each load, unless its request declares more |
| `hold_minutes` | Optional. How long an offer is held, from 0 to 10080. With 0 or none, nothing is held |
| `notice_minutes` | Optional. How long after the run a new slot may start at the soonest, from 0 to 10080. With 0 or none, no notice is needed |
| `cranes` | Each has a `name`, `mast`, `jib` length, optional `min_radius` and `chart`. Each row of a chart gives the most `kg` out to its `radius` |
| `exclusions` | Optional polygons that no jib may pass over |
| `places` | Optional names for points |

Changing the file moves no booking. Both commands warn of the bookings that it now rules out.

## Limits

The first ten can **overload a crane,** since the lift is confirmed at less than its real weight or
radius.

1. Rigging is missed if it lacks that word (`Spreader beam: 2 t`), misspells it, or has no figure
   (`two tonnes of rigging`) or no known unit (`Plus 2000 of rigging`). It's also missed if the word
   and the weight are on different lines, unless format=flowed joins them.
2. Rigging in other words is ignored beside a Rigging line, as `Extra rigging: 1900 kg` is after
   `Rigging: 100 kg`.
3. Rigging is missed on a line marked with >, and in other words in what's taken for a quote. So is
   a Rigging line in such a quote, if that's below an Accept or the request's own Rigging line.
4. Only a message's plain text is read, so a Rigging line in an HTML part that follows is missed.
5. A message that's cut short is taken as whole, even if it lost its Rigging line. The full message
   is then only left for you.
6. If the inbox doesn't quote "From " lines, as with Mutt and Dovecot, a line like `From 7 Jan 2027
   at 09:00 we have the road closed.` ends the message. The rest is listed as mail with no sender.
7. Accept ignores a new weight in other words, such as `Weight now: 6 t`, and books the old one.
8. Declared rigging doesn't follow a request that counts as a new lift, such as a new message for
   the day that was offered, or an amendment from the Reply-To address. Any old booking stays too.
9. Moving a named place gives no warning. Bookings and open offers keep the old point, even if the
   lift is too heavy at the new one.
10. A sender is just a From address. Anyone who forges it, and knows a lift's load and day, can
    change its weight or release it, and with their own Reply-To the real requester is never told.
11. A `diary.json` that's a broken link counts as empty, so slots that are taken are booked again.
12. The hour that the clocks skip in spring can be booked, so two lifts may get the same moment.
13. Heights, counter-jibs, idle cranes and the slew from one lift to the next aren't considered, and
    there's no margin of space or time between lifts.
14. Inside the notice, an amendment can keep its start for a different load and ends on the same
    crane. Yet one that asks for a minute more is too soon, and loses its booking.
15. A folded Subject with a line like ` status: Approved` changes the message's flags. A new request
    may never be answered, a deleted or marked one may be booked, or one may be marked at every run.
16. A mailbox that isn't directly in SITE isn't locked. Fetch and send its mail between runs, or a
    message that's delivered during one can be lost.
17. If two sites share an outbox and a mail domain, a message to both is booked at each, but only
    the first reply is written.
18. A quote that none of the rules below finds is read as the sender's own words, and can undo an
    amendment. That can happen to their own earlier request, to a header above our answer, and to
    our answer if its first line was cut, changed or given another mark than >.
19. An out-of-office reply with no Auto-Submitted field counts as a person's. If it repeats our
    answer with no In-Reply-To or References field, the two programs can answer each other for ever.
20. A remark that looks like the start of a quote, such as `Confirmed: the lorry is here at 8` in a
    reply, hides all below it. A Date or Duration there is dropped without a word.
21. A day or a duration in other words can be ignored, as with `Day: 2027-01-08`, `Dates:
    2027-01-08`, `Date - Friday` or `Load: Chiller, duration 2 h`. Under an Accept it always is.
22. A word counts even if a mail program wrapped it onto its own line, unless the mail is
    format=flowed. So "please don't" above "cancel." cancels the lift, and so does our own "Cancel."
    if it's wrapped out of a > quote.
23. A chaser can book a time that its sender never saw. If an Accept is refused with a new offer, a
    second Accept that replies to the first takes that offer.
24. Only the word Accept keeps a hold past its deadline. A reply with the refusal's own lines can
    lose the slot to a late run, although it was sent in time.
25. A harmless line can be queried as rigging, and then stops a request or an Accept. `Rigging crew
    arrives at 08:30` is one, and so may be a rigging firm's signature, or our own `1350 kg with
    rigging` if it's pasted into a new message.
26. Changing the case or spacing of a crane's name gives a false warning for each of its bookings.

## What's proved, and what's only tested

In short, it's proved that no two jibs are booked over the same spot at once, that no lift is booked
over its crane's chart, and that an offer is the earliest slot that works. Reading mail and keeping
the files are mostly only tested.

The proofs start from the site file, the diary, the clock and each message **as the tool read
them,** and cover runs that don't panic. So they don't rule out the limits above. Each rule in the
lists below is proved, except where it says otherwise.

**Safety.** Here a hold counts as a booking.
- No two bookings have their jibs over the same spot in the same minute, and no crane has two at
  once. That's for each mast and jib as they were when the lift was booked.
- If a booking's crane has since been given another mast or jib, under the same name, new bookings
  and offers keep out of its whole present circle during that booking. Two bookings that were both
  made before the change may still meet.
- A lift is only booked or offered on a crane whose chart allows its weight and rigging at both
  ends. Both ends are within the jib, and neither is inside `min_radius`.
- Its jib doesn't pass over or touch an exclusion area.

**Confirmations and refusals**
- A confirmed slot is in the window, as long as the lift, in working hours and not in the past. The
  diary then has it for that requester and that lift.
- Every offer gives the site's notice. So does every confirmed slot, unless that lift already had a
  booking or an open offer with the same start, on the same crane, that ran at least as long.
- Asking for just the time of the lift's open offer is confirmed whatever the notice, if that slot
  is free, hasn't begun and is still allowed by the site file. A held one is covered below.
- A new lift gets the first free slot in its window that gives the notice.
- A lift, new or amended, is only refused if no crane has such a slot, and the reason that's given
  is true. It's "too soon" and not "Other lifts" just if the notice alone leaves no room. A time
  that the lift may keep counts as room.
- An offered slot works when it's offered. No earlier one that gives the notice would, on any crane,
  from the start of the day that was asked for. If none is offered, there's none. Other lifts' holds
  count as taken.

These count a jib as going the long way round only to avoid an exclusion area. They also rely on the
tool's own check of what's in a jib's way. That's proved to miss no contact, and to see none between
cranes whose circles are apart. It's only tested that any other gap of 5 mm or more counts as clear.

It's also only tested that an amended lift gets the time that it may keep, or else the first slot.
So are which crane wins a tie, and which exclusion areas a refusal names.

**Amendments**
- A request amends an earlier lift just if it has the same sender, and either replies to one of that
  lift's messages, has its load and day, or is the same as the request that got its booking. That's
  unless it's queried, or is a repeat as below.
- It's judged by the values that it gives. The rest come from the version before it, or are the
  usual ones for a new lift.
- A reply can't rename a lift to the load and day of another of its sender's lifts. With no Date, it
  also can't rename it to a load that they have booked and not yet begun. Just those replies are
  answered as naming another lift, and they change no booking.
- An amendment releases the lift's hold, and its bookings that haven't begun.
- No request takes anything from another lift, or adds a booking or hold that its reply doesn't
  give.

**Repeats and skipped rigging**
- A request is answered with nothing more to book just if its lift has a booking that has begun, and
  that either lies in its window with the same values or was got by the same request. Nothing then
  changes, except that it and its answer count among the lift's messages.
- Repeating the request that got a booking, for the same day, either changes no booking or takes the
  place of one that it got. That leaves out a copy that replies to another lift, and bookings from
  an older diary, which are only matched by their values.
- A request with no Rigging line is never booked, or offered a slot, with less rigging than was
  found on a skipped one. Finding those lines is only tested, and so is that a request isn't queried
  if its lift hands on enough.

**Holds and one-word replies**
- An offer is held just if `hold_minutes` is above 0, for that long or until its slot starts.
- A word only acts on a lift of its sender's that it replies to. Accept and Decline also have to
  reply to the refusal with the open offer, or to the message that it answered. Otherwise nothing
  changes.
- Accept asks for the offer's weight, rigging and ends, and never books another day or time. The
  rules above on safety, confirmations and refusals hold for it too.
- Accepting a hold books its time whatever the notice, if it hasn't begun, the site file still
  allows it, and no crane with a lift that day has changed. This assumes that two arcs are judged
  alike whichever comes first, which is only tested.
- Decline closes the offer and ends its hold, and releases no booking. Cancel does the same, but
  releases the lift's bookings that haven't begun. Neither adds a booking, takes anything from
  another lift, or forgets the lift's day, rigging or duration.
- A hold only lapses after its deadline, and not if an acceptance was found waiting and its slot
  hasn't begun. Holds lapse before any message is handled, and no mail is sent about it.

The rules on amendments, repeats and words assume that the clock isn't put back, and that nobody
edits `diary.json`. These parts of them are only tested:
- Finding which messages a reply refers to, and choosing between two lifts that match equally well.
- That each word leads to its own action and no other, with the run's site file and time.
- That every overdue hold is looked at, by the run's time, and that waiting acceptances are found.
- The load's name in the answer to a word, and the rigging and duration of an older diary's lifts.

**Replies**
- A run handles every message that it found waiting. Each that's read as a person's request or
  one-word reply gets one reply, and no run forgets that it has.
- A later message with the same sender and id gets no reply and changes nothing. If its text
  differs, it's left for you. Recognizing the same id or text is only tested.
- A reply is worded from that message's own decision. It has one recipient, and refers to the
  message's Message-ID if a header can hold it. Choosing between From and Reply-To, and the words
  themselves, are only tested.
- The diary is saved before replies go to the outbox, and keeps them until they have. Only then is
  the inbox marked. Only `book` changes a file, and it never mixes up the files that you named.

**Locks**
- A mailbox is only read or replaced while the tool holds the locks that it found for it. A lock is
  only removed just after it was seen to be the tool's own. Finding a mailbox's locks, telling whose
  a lock is, the wait, and leaving none behind are only tested.

**These jobs are only tested.**
- Reading mail, requests, words, the site file and the clock. That includes finding the declared
  rigging, joining wrapped lines, telling a quote from a request, and the order of receipt.
- Saving and reading the diary, adding a reply to the outbox once, marking the right messages, and
  keeping the rest of each mailbox.
- Writing the report, the warnings and the lines of `show`, and showing in a reply the values used
  and what its lift has now.
- Coping with mail that's delivered during a run, kills, power cuts, disk faults and two runs at
  once.

**Two things are checked on every run.** The site file has to keep its rules, such as that a chart
allows no more weight further out, and no bookings in the diary may clash.

## The fine points

### Amendments and repeats

An amendment that leaves out Rigging, Date or Duration keeps that of the version before it, even if
that was refused, and its reply shows the values used. `Rigging: 0 kg` goes back to the site's
allowance. With no Date, a request is for the day of the run if it replies to no lift, or if that
lift's day has passed.

A reply with a different load renames its lift. But if that's the load and day of another of the
sender's lifts, nothing changes, and they're told to reply to the right message or use another name.
The same goes if it has no Date, and they have that load booked, and not yet begun, on any day.

A request changes nothing if a booking of its lift has begun, or is over, that lies in its window
and has the same load, weight, rigging, ends, day and duration. Nor does the very request that got
such a booking, whatever the lift has been amended to since. The report says that there's nothing
more to book. A further lift needs another name or a later window.

### Offers and holds

If the site file gives `hold_minutes`, each offer is held for that long, or until its slot starts,
and blocks other lifts as a booking would. The hold lapses in the first run after that, unless its
slot hasn't begun and an acceptance is waiting. The report begins with a line for each hold that has
lapsed, but no mail is sent about it.

An offer stays open until its lift is declined, cancelled or amended. So an acceptance with no hold
is confirmed if the time is still free and hasn't begun, and is otherwise refused with a new offer.

### Notice, and keeping a lift's time

If the site file gives `notice_minutes`, no new slot is booked or offered that starts sooner than
that after the run. It's counted on the site's clock, straight through nights and closed days. If
that alone leaves a lift no room in its window, the refusal says that it's too soon. Setting or
raising the notice moves no booking or hold and gives no warning, and Decline and Cancel need none.

A repeated or amended lift keeps its time in two ways.

1. If its window includes the whole of its old booking, it's booked within that time if it can be,
   even if an earlier one has come free.
2. Inside the notice, its own start isn't new, **on that same crane.** So it can keep its booking's
   start if it runs no longer. And any open offer, held or not, can be taken by Accept, or by a
   request whose day and window are just the offered time. On another crane, either needs the
   notice.

### Rigging that's queried

A request with no Rigging line of its own can't be read if one of these seems to give it. The reply
quotes that line, and adding a Rigging line puts it right.

1. An unquoted line with no label of ours that has the word rigging among its first three, and after
   it a figure with a unit or with no other words, as in `Extra rigging 800`.
2. An unquoted line that begins with that word and has a figure, as in `Rigging is 2000`.
3. An unquoted line, even the Load line, that has that word and a weight with its unit, in either
   order, as in `Plus 2000 kg of rigging`.
4. A Rigging line without > that was taken for part of a quote, if it has a figure or a unit but
   can't be read, as in `Rigging: 2000`. The advice in our own answers doesn't count.
5. A Rigging line like that which can be read, if it gives more than would be counted, which is the
   site's allowance or what the lift hands on.

An Accept with one of the first three is answered as asking for more than one thing. The last two
don't stop an Accept, since quoting an older, heavier version would then lose a hold.

A Date or Duration that has no line of its own is queried too, if an unquoted line with no label of
ours has that word among its first three and a figure after it.

### Quotes and wrapped lines

Quoted lines aren't read. They're those marked with >, and **all that follows** any of these:
- A mail header's `From:` line.
- A line that ends in a colon and has an address, a year and a time, like `On 7 Jan 2027 at 06:30,
  Ann <ann@steel.example> wrote:`, unless > marks come next.
- The first line of any of our answers, such as `Confirmed: Rebar`, if it's on a line of its own in
  a message with an In-Reply-To or References field.

In format=flowed mail, wrapped lines are joined before any of this. In other mail they aren't.

### Mailboxes and locks

A message with the id of an answered one gets no second reply. If its text is different, it's listed
and left for you.

A mailbox that's directly in SITE is locked while it's read or replaced, by a file with `.lock`
added to its name, so a program that takes the same lock may deliver mail during a run. The tool
waits up to five seconds for another program's lock, and then exits with 1 and leaves it there. A
lock that a killed run left is removed by the next run on that mailbox. The tool may not write
beside a mailbox that's anywhere else, so it can't lock one.

## Working on it

The booking rules are in src/lifting, and src/lifting/rules defines what their claims mean. src/mail
reads and words the messages, and src/diary.stet joins the two. src/tests has a file of tests for
each rule that spans them, and the scripts in test/ try the built tool. [NOTES.md](NOTES.md) has the
rules that must always hold. Check a change with these commands:

    stet prove --thorough
    stet test --thorough --scripts
