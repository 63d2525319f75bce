# Notes

## Open questions about the spec
- **Is a request a repeat if its lift has been amended since?** Yes, if it's the very request that
  got the booking. The lift may by then have another load or day, or hand on another rigging or
  duration, so comparing values alone would book it again and break rule 18. It could be a new
  version instead.
- **Should a skipped Rigging line stop an Accept?** It doesn't, as the rule is for requests. So an
  Accept is booked with its offer's rigging, even if more is given in what's taken for a quote. It
  could be queried, but then quoting an older, heavier version would lose a hold.
- **Is a skipped Rigging line queried if it can't be read,** as with "Rigging: 2000"? Yes, since it
  may give more than would be counted, and rule 16 comes first. It could be ignored.

## Rules that must always hold
1. Two lifts whose jibs sweep the same space never run at the same time, and a crane does one lift
   at a time.
2. No crane is booked for more than its chart allows at the lift's radius, counting the rigging.
3. No jib is booked to sweep over an exclusion area.
4. The slot that I'm offered with a refusal works when it's offered, and no earlier one does.
5. I get exactly one answer to each request, at my address and referring to my message, even if a
   run is interrupted or repeated.
6. Requests are served in the order that they came in, and only my own later message can replace or
   cancel my booking.
7. No mail is lost from either mailbox.
8. Rigging that I declared for a lift counts against the chart until I declare otherwise.
9. No new booking or offer shares space and time with another lift, as the site file now describes
   the cranes.
10. Mail delivered under lock to the site's folder is never lost or read half-written.
11. If I accept a held offer by its deadline, I get that time, unless the site file has changed or
    the slot begins before the run.
12. No hold shares space and time with a booking or another hold.
13. Only I can accept, decline or cancel my lift, and an acceptance never books a time that the
    refusal it answers didn't offer.
14. I'm never given a new slot with less notice than the site asks for.
15. The slot that I'm offered works with that notice, and no earlier one does.
16. No request is booked with less rigging than its first Rigging line without > gives.
17. No crane gets a lift inside the notice, unless that lift already had or was offered that start
    on that crane.
18. Repeating the request that got my booking, for the same day, never gives me a second one.

## Other rules
- A lift's radius is that of its further end. Between two rows of a chart, the outer one applies.
- The jib takes the shorter way round, and the longer only to avoid an exclusion area. Exactly half
  a turn goes anticlockwise if it can. A lift waits, or is refused, even if slewing the long way
  would miss the other lifts.
- A slewing zone is the arc that a lift sweeps, out to the tip of the jib and seen from above.
  Heights, counter-jibs, idle cranes and the slew from one lift to the next aren't considered, and
  there's no margin of space or time between lifts.
- Arcs that touch overlap, and those within a few millimetres may count as touching.
- Slots start on any minute that hasn't begun, and one may start as another ends.
- A new slot, booked or offered, starts at least `notice_minutes` after the run's time, rounded up
  to a minute. That's counted on the site's clock, straight through nights and closed days.
- A version needs no notice to keep the start of its lift's booking, if it runs no longer. Nor does
  it to take its open offer, held or not, if its day and window are just the offered time, as with
  Accept or the refusal's own lines. Either has to stay on its crane. An offer always gives notice.
- A refusal says "too soon" in place of "Other lifts leave no" just if the notice would leave no
  room in the window even with no other lifts. A time that the lift may keep counts as room, if its
  crane can make the lift. The other reasons come first.
- Setting or raising the notice moves no booking or hold, and causes no warning. Decline and Cancel
  need no notice.
- A lift goes to the crane that can start first, and in a tie to the first in the site file.
- An offer may be earlier than the window, but not than the day that was asked for. There's none if
  no crane can make the lift, or it's longer than the working day.
- When the working day is full, the offer is the earliest slot of the next day that has one.
- A slot is offered when it's decided. So before the refusal is sent, a later message in the same
  run may free an earlier one, or take it if it isn't held.
- With `hold_minutes` above 0, each offer is held, and blocks other lifts as a booking would. Its
  deadline is that long after the run's time, or its slot's start if that's sooner.
- A deadline is counted on the site's clock, from the run's time rounded up to a minute, and a run
  at exactly the deadline is in time. Changing `hold_minutes` moves no deadline.
- A hold lapses at the start of the first run after its deadline, unless its slot hasn't begun and
  an acceptance of it is waiting, however late that came. No mail is sent. Holds that start together
  are reported in the order that they were made.
- An offer is open, even once its hold has lapsed, until its lift is declined, is cancelled or has a
  new version. Each of those ends the hold first. An older diary has no open offers.
- Accept, Decline or Cancel, alone on an unquoted line, is about the sender's lift that the message
  replies to. The same word twice counts once. It counts even if a mail program wrapped it there,
  unless the mail is format=flowed.
- An Accept that mentions rigging in other words, as in "Rigging weight: 800 kg", is answered as
  asking for more than one thing. Such a remark about the date or duration is ignored.
- An acceptance keeps the offered time, and goes to the first crane in the site file that's free
  then. Inside the notice, it can only go to the crane that was offered.
- Accept is a new version with the offered day and time. For Accept and Decline, the closest of the
  lift's messages that it refers to must be the refusal with the open offer, or what that answered.
- Cancel closes any offer, and releases the lift's bookings that haven't begun. Its answer names
  each that stands, on whichever day.
- A one-word reply and its answer count among the lift's messages, even with nothing to cancel, but
  not if it's answered as unreadable.
- Two requests are versions of one lift if they come from the same address, and either the later one
  replies to the earlier (or to its answer), or both name the same load on the same day. So two
  lifts of "Rebar" on one day need different names. A request that couldn't be read isn't a version,
  so a reply to it needs the References field to reach one.
- A new message with a refused load and the offered day is a new lift, unless that's also the day
  that was asked for. So the sender's own hold is in its way.
- A request that could be a version of two lifts supersedes one, and the other keeps its booking.
  That's the lift of the closest message that it replies to. If it replies to none, it's the lift
  with a booking that the same request got for that day, or else the newest with its load and day.
- A reply that names another of its sender's lifts is queried even if that one was refused.
- A reply with no Date is for its lift's day. If it renames the lift, it's also queried if its
  sender has that load booked, and not yet begun, on any day. A hold doesn't count as booked.
- A lift in an older diary hands on its day, and the rigging and duration of its latest booking, or
  the usual ones if it has none. With no booking of its present load, it's named in lower case.
- A refused amendment still releases the earlier booking, and the refusal says so.
- A declined or cancelled lift can still be amended, and hands on its values as usual.
- Every version of a request gets its own reply, even if a later one is already waiting.
- A repeated or amended lift keeps its time if that still suits. A booking that has begun stays,
  and a new version that isn't a repeat of it is booked as well.
- A repeat of a booking that has begun isn't a version, so it leaves its lift's later booking, offer
  and values alone. It and its answer count among the lift's messages. Its values are compared once
  they're filled in, and its rigging as declared. Of several such bookings, the first made is named.
- The very request that got a booking, with the same window and the same lines left out, is a repeat
  of it whatever the lift has been amended to since. An older diary's bookings don't record that.
- A request that can't be read is told why, and changes no booking. Any Rigging in it isn't
  remembered, and its answer says that it must be given again.
- A format=flowed part is read with its wrapped lines joined, as RFC 3676 says, and every rule about
  a line is about the joined one. Messages are compared as they were sent.
- Quoted lines aren't read. They're those marked with >, all that's below a mail header's From line,
  and all below a line like "On 7 Jan 2027 at 06:30, X <x@y> wrote:" unless > marks follow it.
  That line may be wrapped over two, but neither can be a line of a request.
- A message replies to another if its In-Reply-To or References has an id, known to us or not. There
  a quote also begins at the first line of any of our answers. Its case has to match, and its
  spacing needn't. Any load will do.
- A request with no Rigging line of its own can't be read if a quoted one without > gives more than
  would be counted, which is the site's allowance or what its lift hands on. Nor can it if that line
  has a figure or a unit but isn't a readable weight, unless it's our own advice. A readable one is
  only queried once the request has no other problem.
- The reply quotes the line that's queried, with >. If several are, it quotes one.
- If Rigging, Date or Duration has no line of its own, but another line seems to give it, as in
  "Rigging weight: 800 kg", the request can't be read. That's a line with no label of ours that has
  the name among its first three words and a figure after it. For Rigging, the figure needs a unit
  after the name, or no other word. README.md gives the further lines that are queried for Rigging.
- A weight needs its unit, and kilograms are whole.
- The order of receipt is the time on each message's mbox separator line, and then the file's order.
- A requester is their From address, which isn't authenticated. Case is ignored for A to Z. A reply
  goes to Reply-To if that's one valid address.
- A message with no id that a header can hold is referred to in the reply's text.
- Automatic or damaged mail, and mail with no usable sender, or with no request lines or one-word
  reply in plain text, is listed at each run until it's marked as answered or deleted.
- A message with the sender and id of an answered one is listed in the same way, if its plain text
  differs once all white space is taken out. Its subject and other parts aren't compared. A message
  that was answered in an older diary has no text to compare, so any copy counts as answered.
- Content-Length isn't trusted, so the inbox has to quote body lines that look like separators.
- A message is marked as answered by an A in its X-Status field, and is otherwise left as it was.
  One that arrives with that mark is skipped too.
- A mailbox's lock is held only while that mailbox is read or replaced, so a run with no replies
  doesn't wait for the outbox. If a wait fails after the diary is saved, the next run finishes the
  work, and lists those messages as answered already.
- A lock is the tool's own just if it holds the tool's own line of text. A mailbox that's named by a
  link is locked in the site's folder by the link's name and by its target's, wherever those are.
- A run that has died is repeated before the outbox is sent. Otherwise, if it died just after
  writing the outbox, the same replies are written again, with the same Message-IDs.
- Changing the site file moves no booking. Both commands warn of those that it rules out. A hold
  isn't warned of. It blocks other lifts until it ends, and accepting it is judged by the new file.
- While a booking's crane has a different mast or jib than it was booked with, new bookings and
  offers keep clear of that crane's whole present circle, as well as the old arc, during that
  booking. The same goes for a hold.
- A crane is known by its name, ignoring case and spacing. If a booking's crane is no longer in the
  site file, only its old arc is kept clear.
- Coordinates go to the millimetre, up to 10,000 km. Jibs go up to 1 km, and weights to a million
  tonnes.
