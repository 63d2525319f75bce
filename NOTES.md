# Notes

## Rules that must always hold
Where a known bug makes a rule untrue, the rule names it by its number under "Limits" in README.md.

1. Two lifts whose jibs sweep the same space never run at the same time, and a crane does one lift
   at a time. A hold counts as a lift, and a new booking or offer goes by the cranes as the site
   file now describes them. *This is untrue if the diary is a broken link, or in the hour that the
   clocks skip (limits 11 and 12).*
2. No crane is booked for more than its chart allows at the lift's radius, counting the rigging.
   *This is untrue if a weight is missed, or a named place has moved (limits 1 to 9).*
3. Rigging that I declared for a lift counts against the chart until I declare otherwise. So no
   request is booked with less than its first Rigging line without > gives. *This is untrue if that
   line isn't in the plain text that's read, or an amendment counts as a new lift (limits 4 to 6
   and 8). Rigging that's declared in other ways can be missed too (limits 1 to 3).*
4. No jib is booked to sweep over an exclusion area. *That's judged by where a named place was when
   it was asked for (limit 9).*
5. The slot that I'm offered with a refusal works when it's offered, with the site's notice, and no
   earlier one does.
6. No crane gets a lift inside the site's notice, unless that lift already had or was offered that
   start on that crane.
7. If I accept a held offer by its deadline, I get that time, unless the site file has changed or
   the slot begins before the run. *This is untrue if I send the refusal's lines in place of the
   word Accept, and the run is late (limit 24).*
8. An acceptance never books a time that the refusal it answers didn't offer. *This is untrue of a
   chaser that replies to my own Accept (limit 23).*
9. Only my own later message can replace, accept, decline or cancel my lift. *This is untrue if
   someone forges my address, and my message may be misread (limits 10, 18 and 22).*
10. Repeating the request that got my booking, for the same day, never gives me a second one.
11. Requests are served in the order that they came in. I get exactly one answer to each, at my
    address and referring to my message, even if a run is interrupted or repeated. *This is untrue
    if a folded Subject changes its flags, or two sites share an outbox (limits 15 and 17).*
12. No mail is lost from either mailbox, and mail that's delivered under lock to the site's folder
    is never read half-written. *This is untrue of mail that's delivered during a run to a mailbox
    anywhere else (limit 16).*

## Other rules
These are the ones that neither SPEC.md nor README.md gives.

### Cranes and slots
- A lift's radius is that of its further end. Its slewing zone is the arc that it sweeps, out to the
  tip of the jib and seen from above.
- The jib takes the shorter way round, and the longer only to avoid an exclusion area. Exactly half
  a turn goes anticlockwise if it can. A lift waits, or is refused, even if slewing the long way
  would miss the other lifts.
- Arcs that touch overlap, and those within a few millimetres may count as touching.
- Slots start on any minute that hasn't begun, and one may start as another ends. The notice and a
  hold's deadline are counted from the run's time, rounded up to a minute.
- A lift goes to the crane that can start first, and in a tie to the first in the site file. Outside
  the notice, that goes for an acceptance too, so it may get another crane than was offered.
- A refusal only says "too soon" or "Other lifts" if no other reason applies. A time that the lift
  may keep only counts as room if its crane can make the lift.
- A crane is known by its name, ignoring case and spacing, though the warnings get that wrong
  (limit 26). If a booking's crane is no longer in the site file, only its old arc is kept clear.
- Coordinates go to the millimetre, up to 10,000 km. Jibs go up to 1 km, and weights to a million
  tonnes.

### Offers and holds
- An offer may be earlier than the window, but not than the day that was asked for. If that day is
  full, it's on the next that has a slot. There's none if no crane can make the lift, or it's longer
  than the working day.
- A slot is offered when it's decided. So before the refusal is sent, a later message in the same
  run may free an earlier one, or take it if it isn't held.
- A deadline is on the site's clock, and a run at exactly the deadline is in time. A waiting
  acceptance keeps its hold however late it came. Changing `hold_minutes` moves no deadline.
- Lapsed holds are reported in order of their starts, and then in the order that they were made.
- A hold that the site file rules out isn't warned of. It blocks other lifts until it ends, and
  accepting it is judged by the new file.
- A new message with a refused load and the offered day is a new lift, unless that's also the day
  that was asked for. So the sender's own hold is in its way.

### One-word replies
- The same word twice counts once.
- Accept is a new version with the offered day and time. For Accept and Decline, the closest of the
  lift's messages that it refers to must be the refusal with the open offer, or what that answered.
- The answer to Cancel names each booking that stands, on whichever day.
- A one-word reply and its answer count among the lift's messages, even with nothing to cancel, but
  not if it's answered as unreadable.

### Versions and repeats
- Every version of a request gets its own reply, even if a later one is already waiting. It names
  the booking that was released.
- A request that could be a version of two lifts supersedes one, and the other keeps its booking.
  That's the lift of the closest message that it replies to. If it replies to none, it's the lift
  with a booking that the same request got for that day, or else the newest with its load and day.
- A reply that names another of its sender's lifts is queried even if that one was refused. Where a
  reply has no Date, a hold on another day doesn't count as having that load booked.
- A request that can't be read isn't a version, so a reply to it needs the References field to reach
  one. Any Rigging in it isn't remembered, and its answer says that it must be given again.
- A declined or cancelled lift can still be amended, and hands on its values as usual.
- If a booking has begun, a new version that isn't a repeat of it is booked as well.
- A repeat leaves its lift's later booking, offer and values alone. Its values are compared once
  they're filled in, and its rigging as declared. The very request that got a booking is one with
  the same window and the same lines left out. If several bookings match, the first made is named.

### Reading a message
- A line like "On … wrote:" may be wrapped over two, but neither can be a line of a request.
- A message replies to another if its In-Reply-To or References has an id, known to us or not. The
  first line of our answer then has to match in case but not in spacing, and any load will do.
- A reply quotes a queried line with >, and only one for each value. A skipped Rigging line that can
  be read is only queried once the request has no other problem.
- A requester is their From address, ignoring case for A to Z. A reply goes to Reply-To if that's
  one valid address. A message with no id that a header can hold is referred to in the reply's text.

### Mailboxes
- The order of receipt is the time on each message's mbox separator line, and then the file's order.
- Content-Length isn't trusted, so the inbox has to quote body lines that look like separators.
- A message is marked as answered by an A in its X-Status field, and is otherwise left as it was.
  One that arrives marked as answered or deleted is skipped, unless a folded Subject hides that
  (limit 15).
- Automatic or damaged mail, and mail with no usable sender, is left like any that isn't a request.
  Whatever is left is listed at each run until it's marked as answered or deleted.
- Two messages with the same sender and id are compared by their plain text as it was sent, with all
  white space taken out. Their subjects and other parts aren't compared.
- A run with no replies doesn't wait for the outbox's lock. If a wait fails after the diary is
  saved, the next run finishes the work, and lists those messages as answered already.
- A lock is the tool's own just if it holds the tool's own line of text. A mailbox that's named by a
  link is locked in the site's folder by the link's name and by its target's, wherever those are.
- If a run dies just after writing the outbox, and that's sent before the next run, the same replies
  are written again, with the same Message-IDs.

### An older diary
- Its lifts have no open offers. Each hands on its day, and the rigging and duration of its latest
  booking, or the usual ones if it has none. With no booking of its present load, it's named in
  lower case.
- It has no text to compare, so any copy of a message that it answered counts as answered.
