# Reviews

## 2027-01-07, at 247eccc

**Tried,** on the built program: notice at its edges, with holds, amendments and midnight; bad site
values; odd dates, senders, flags, separators and MIME parts; eight styles of quoting; 37,500
messages with garbled headers; mailboxes and diaries that were linked, cut short or fed back in; four
runs at once, with kills; 5,000 requests with holds (under a second); and a 400 MB inbox (3 s).
Nothing panicked, and no request was answered twice.

Each case below uses example/site.json and `--now 2027-01-07T06:30`, or a little later for a reply.
"The Rebar request" is the first in example/inbox.mbox.

### Bugs

**1. An ordinary remark hides the Rigging line, and an overloaded lift is confirmed.**

    Load: Chiller
    Weight: 4 t
    Pick-up: West gate
    Set-down: Core A
    Window: 09:00-11:00
    The spreader beam is 2000 kg, according to bob@hire.example:
    Rigging: 2000 kg

- Right answer: a refusal, as 6000 kg is over TC1's 4500 kg at 22.4 m (SPEC.md, and rules 2 and 8).
  Nothing here is quoted, and README.md lets the lines come "among other text". It is refused without
  the remark, or with 1999 in place of 2000.
- It did: `confirmed Chiller: TC1 on Thursday 2027-01-07, 09:00-09:30.`, with no warning. The reply
  says "4150 kg with rigging".
- The remark `From our 2027 lift plan, agreed with jo@plant.example:` does the same. `Date:
  2027-01-08` and `Duration: 2 h` below it were dropped too, so the lift got 30 min on the 7th.

**2. A quote without > is often read as a request, so "Thanks" moves a booking and "No thanks" makes
one.** Book the Rebar request, and amend it to 14:00-15:00. Then reply to the first confirmation:

    Thanks!

    Von: Quay Street lifts <lifts@quay-street.example>
    Gesendet: Donnerstag, 7. Januar 2027 06:30
    An: Ann <ann@steelfix.example>
    Betreff: Re: Rebar

    (the text of that confirmation)

- Right answer: it's left for the coordinator, and 14:00 stands, as happens with an English header.
  NOTES.md says that nothing is read below a mail header's From line, or a line like "On … wrote:".
- It did: `confirmed Rebar: TC1 on Thursday 2027-01-07, 09:00-09:30. Released Rebar, TC1 on Thursday
  2027-01-07, 14:00-14:30.`
- A French header (`De : …`) does the same, and so does each of these in place of the header:

      On 07/01/2027 06:30, Quay Street lifts <lifts@quay-street.example> wrote:
      On 7 Jan 2027 at 06:30, Quay Street lifts wrote:
      Am 07.01.2027 um 06:30 schrieb Quay Street lifts <lifts@quay-street.example>:
      ---- On Thu, 07 Jan 2027 06:30:00 +0000 Quay Street lifts <lifts@quay-street.example> wrote ---

- Above such a quote, `Cancel` is answered "It asks for more than one thing", and the booking stays.
  `No thanks, that's too early for us.` above a refusal books its offer. And thanks at 09:45 for the
  09:00 lift books it a second time, at 09:45.

**3. Changing the case or spacing of a crane's name gives false warnings.** Book the Rebar request,
change `"TC1"` to `"tc1"` in the site file, and run `show` or `book`.

- Right answer: no warning. NOTES.md says that a crane is known by its name, ignoring case and
  spacing, and nothing else has changed.
- It did: `WARNING: the site file no longer allows Rebar, TC1 on Thursday 2027-01-07, 09:00-09:30, …`

### For the owner to decide

Each of these was seen, and could hurt someone, but follows README.md or NOTES.md or isn't covered.

- **Rigging in other words is ignored.** The 4 t Chiller is confirmed with `Plus 2000 kg of rigging`,
  `2000 kg rigging` or `Riging: 2000 kg`. So it is with `Extra rigging: 1900 kg` after `Rigging: 100
  kg`, and with a Rigging line that's below `From: ann@steelfix.example`, or in an HTML part that
  follows the plain text and a picture.
- **A message that's cut short is taken as whole.** If the inbox ends at the `Rig` of its Rigging
  line, the Chiller is confirmed. The full message is then only left for the coordinator.
- **Declared rigging doesn't follow a request that counts as a new lift.** That's so for a new message
  for the offered day, and for an amendment from the Reply-To address that the confirmation went to.
  In that case the old booking stays as well.
- **Anyone can release a booking by forging From,** knowing only its load and day. With their own
  Reply-To, the real requester is never told.
- **Our own words can cancel a lift.** A confirmation has a 70-character line that ends in "Cancel."
  If a mail program wraps that word out of its > quote, a reply of "Thanks" cancels the lift.
- **A rigging firm's signature blocks its mail.** With `Acme Rigging Ltd | T: 020 7946 0000`, Accept
  is answered as unreadable, and so is a request with no Rigging line. Neither answer points to it.
- **With notice and no hold, Accept can fail for ever.** With 45 min of notice, accepting each new
  offer five minutes later was refused as too soon each time.
- **Within the notice, a different lift can take over a booking's start.** At 08:59, a reply with
  another load and other ends was confirmed for 09:00 on TC2, which had had no lift. Yet asking at
  08:30 for one more minute on the same lift was refused as too soon, and lost the booking.
- **A diary that's a broken link counts as empty,** so a slot that was taken was confirmed again.

## 2027-01-07, second review, at fe562b7

**Tried,** on the built program, where the first review didn't look: 5,400 pairs of an arc with an arc
or an exclusion area, from just overlapping to 1 m apart, against a separate model (all agreed);
wordings of values; folded headers, character sets, wrapped text and attachments; odd site addresses;
eight changes to the site file under a booking; time zones and the real clock; file modes and wrong
outboxes; 20 cranes with 2,000 exclusion corners, 30,000 bookings, and a thread of 1,500 messages
(under 3 s each). Nothing panicked. The code hasn't changed, so the first review's bugs still stand.

Each case uses example/site.json and `--now 2027-01-07T06:30`, or a little later for a reply. "The
Chiller request" is the first five lines of bug 1 above.

### Bugs

**4. Rigging that NOTES.md says is queried is dropped, and an overloaded lift is confirmed.** Send
the Chiller request with either of these, the first added and the second as its Load line:

    Rigging weight: 2000
    Load: Chiller, rigging 2000 kg

- Right answer: it can't be read, and nothing is booked. NOTES.md says so of "a line with the name
  among its first three words and a figure after it", and 6000 kg is over TC1's 4500 kg. That's the
  answer to `Rigging weight: 2000 kg`, `Rigging: 2000` and `Rigging 2000`.
- It did: `confirmed Chiller: TC1 on Thursday 2027-01-07, 09:00-09:30.`, with no warning. The second
  reply has "Confirmed: Chiller, rigging 2000 kg" above "4150 kg with rigging".
- `Rigging is 2000`, `Rigging weight: 2000 kilogrammes`, `… 4400 pounds` and `… 2 MT` do the same.
  `Accept` with `Rigging weight: 2000` below it is confirmed too.
- `Load: Chiller, date 2027-01-08` is booked on the 7th, and `Load: Chiller, duration 2 h` for 30 min.

**5. A line that's wrapped in format=flowed is cut short, so one lift releases another.** Send the
Chiller request with `Content-Type: text/plain; format=flowed`, the window 09:00-10:00, and this for
its Load line, with a space after "gate,". Then send a new message for `number 2` at 13:00-14:00.

    Load: Precast stair flight for Core A, from the Bison lorry at the gate,
    number 1

- Right answer: two bookings, as there are when the line isn't wrapped. In that format the space
  joins the two lines (RFC 3676), so the sender wrote, and sees, two different loads.
- It did: confirmed the second at 13:00, and `Released Precast stair flight for Core A, from the Bison
  lorry at the gate,, TC1 on Thursday 2027-01-07, 09:00-09:30.`
- `Rigging weight, with the spreader beam and the four chain slings, is 2000 kg` is queried on one
  line. Wrapped in the same way before "2000", it's dropped, and the Chiller is confirmed.

**6. A folded Subject changes a message's flags, so a deleted request is booked or a new one is never
answered.** Send the Chiller request with this header, whose second line begins with a space:

    Subject: Lift request for the chiller on the roof of Core A, delivery
     status: Approved

- Right answer: what happens with the Subject on one line. A waiting request is answered and then
  skipped, and an answered or deleted one is skipped (SPEC.md, NOTES.md and rule 5).
- It did: with `X-Status: F` or an empty `X-Status:` above the Subject, it printed nothing and wrote
  no reply, at every run.
- With `X-Status: D` or `X-Status: A` below the Subject, it booked and confirmed the lift.
- With no flags, it confirmed the lift, but each later run listed it as answered already and added
  another A. After three runs the inbox had `X-Status: AAA`.

### For the owner to decide

Each of these was seen, and could hurt someone, but follows README.md or NOTES.md or isn't covered.

- **Moving a named place gives no warning.** Book the Chiller, and correct West gate to 10, -30.
  Neither command warns, and Accept of an earlier offer is confirmed from the old point. A new
  request for the same lift is refused, as 4150 kg is over TC1's 2500 kg there.
- **Accept ignores a new weight in other words.** With `Weight now: 6 t` or `Weight 6 t` below it, the
  4 t lift is confirmed on a 4500 kg chart. `Rigging weight: 800 kg` there would be queried.
- **An inbox that doesn't quote "From " can lose a Rigging line.** Mutt and Dovecot write such files.
  With `From 7 Jan 2027 at 09:00 we have the road closed.` above `Rigging: 2000 kg`, the Chiller is
  confirmed, and the rest is only listed as mail with no sender. README.md doesn't mention this.
- **A chaser can book a time that its sender never saw.** Ann accepts an unheld 07:00 that has since
  gone, and before the run replies to her own message with "Accept" and "Did you get this?". The
  first is refused with an offer of 07:30, and the second books that. Rule 13 seems meant to stop it.
- **Taking a hold with the refusal's own lines doesn't keep it.** Sent at 06:40 for a deadline of
  07:00, they lost the slot to another request in a run at 07:10. Only the word Accept keeps a hold.
- **A day in other words is ignored.** `Day: 2027-01-08`, `Dates: 2027-01-08` and `Date - Friday` are
  all confirmed for Thursday the 7th.
- **An out-of-office reply with no Auto-Submitted field is answered.** One with `Precedence:
  auto_reply` and `X-Autoreply: yes` that repeated our first confirmation undid an amendment. Its
  reply to our answer was answered too, so the two can go on for ever.
- **Two sites with one outbox and one mail domain can lose a reply.** A message that was sent to both
  was booked and reported as confirmed at each, but only the first reply was written.
- **The hour that the clocks skip can be booked.** On a site that works nights in London, TC1 was
  confirmed for both 01:00 and 02:00 on 2027-03-28, which are the same moment.
