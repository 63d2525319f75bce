# Notes

## Open questions about the spec
- **What makes two requests versions of one lift?** The spec doesn't say. They are if they come from
  the same address, and either the later one replies to the earlier (or to its answer), or both name
  the same load on the same day. So two lifts of "Rebar" on one day need different names.
- **What if a request could be a version of two lifts?** It supersedes one, and the other keeps its
  booking. That's the lift of the closest message that it replies to. If it replies to none, it's
  the newest lift with its load and day.
- **Does a refused amendment keep the earlier booking?** No, since the spec says that it supersedes
  it, and the old booking may be for a weight that's now known to be wrong. The refusal says so.
- **Does a slewing zone mean the whole circle?** It's taken to be the arc that a lift sweeps, out to
  the tip of the jib and seen from above. Heights, counter-jibs, idle cranes and the slew from one
  lift to the next aren't considered, and there's no margin of space or time between lifts.
- **Is the long way round a slot that would work?** Only if the short way is over an exclusion area.
  A lift waits, or is refused, even if slewing the long way would miss the other lifts.
- **What's offered when the working day is full?** The earliest slot of the next day that has one.
- **What else touches the mailboxes?** Each is replaced whole, and a change by another program is
  noticed up to the instant before that. Mail programs' own locks aren't taken, so fetch and send
  mail between runs. If a run dies just after writing the outbox, and that's sent and emptied before
  the next run, the same replies are written again, with the same Message-IDs.
- **How is a lift cancelled?** The spec has no cancellations, so there's only amending.

## Rules that must always hold
1. Two lifts whose jibs sweep the same space never run at the same time, and a crane does one lift
   at a time.
2. No crane is booked for more than its chart allows at the lift's radius, counting the rigging.
3. No jib is booked to sweep over an exclusion area.
4. The slot that I'm offered with a refusal works when it's offered, and no earlier one does.
5. I get exactly one answer to each request, at my address and referring to my message, even if a
   run is interrupted or repeated.
6. Requests are served in the order that they came in, and only my own later request can replace my
   booking.
7. No mail is lost from either mailbox.

## Other rules
- A lift's radius is that of its further end. Between two rows of a chart, the outer one applies.
- The jib takes the shorter way round, and the longer only to avoid an exclusion area. Exactly half
  a turn goes anticlockwise if it can.
- Arcs that touch overlap, and those within a few millimetres may count as touching.
- Slots start on any minute that hasn't begun, and one may start as another ends.
- A lift goes to the crane that can start first, and in a tie to the first in the site file.
- An offer may be earlier than the window, and isn't held. A later request in the same run may take
  it. There's none if no crane can make the lift, or it's longer than the working day.
- Every version of a request gets its own reply, even if a later one is already waiting.
- A repeated or amended lift keeps its time if that still suits. A booking that has begun stays,
  and the new version is booked as well.
- A request that can't be read is told why, and changes no booking.
- Quoted lines aren't read. They're those marked with >, all that's below a mail header's From line,
  and all below a line like "On 7 Jan 2027 at 06:30, X <x@y> wrote:" unless > marks follow it.
- If Rigging, Date or Duration has no line of its own, but another line seems to give it, as in
  "Rigging weight: 800 kg", the request can't be read. That's a line with the name among its first
  three words and a figure after it.
- A weight needs its unit, and kilograms are whole.
- The order of receipt is the time on each message's mbox separator line, and then the file's order.
- A requester is their From address, in any case, which isn't authenticated. A reply goes to
  Reply-To if that's one valid address.
- Two messages with the same sender and Message-ID are one request. A message with no id that a
  header can hold is referred to in the reply's text.
- Automatic or damaged mail, and mail with no usable sender or no request lines in plain text, is
  listed at each run until it's marked as answered or deleted.
- A message is marked as answered by an A in its X-Status field, and is otherwise left as it was.
- Changing the site file moves no booking. Both commands warn of those that it rules out.
- Coordinates go to the millimetre, up to 10,000 km. Jibs go up to 1 km, and weights to a million
  tonnes.
