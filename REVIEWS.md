# Reviews

## 2027-01-07, at 247eccc

**Tried,** on the built program: notice at its edges, with holds, amendments and midnight; bad site
values; odd dates, senders, flags, separators and MIME parts; eight styles of quoting; 37,500
messages with garbled headers; mailboxes and diaries that were linked, cut short or fed back in; four
runs at once, with kills; 5,000 requests with holds (under a second); and a 400 MB inbox (3 s).
Nothing panicked, and no request was answered twice.

Each case below uses example/site.json and `--now 2027-01-07T06:30`, or a little later for a reply.
"The Rebar request" is the first in example/inbox.mbox.

### Bugs

**1. An ordinary remark hides the Rigging line, and an overloaded lift is confirmed.**

    Load: Chiller
    Weight: 4 t
    Pick-up: West gate
    Set-down: Core A
    Window: 09:00-11:00
    The spreader beam is 2000 kg, according to bob@hire.example:
    Rigging: 2000 kg

- Right answer: a refusal, as 6000 kg is over TC1's 4500 kg at 22.4 m (SPEC.md, and rules 2 and 8).
  Nothing here is quoted, and README.md lets the lines come "among other text". It is refused without
  the remark, or with 1999 in place of 2000.
- It did: `confirmed Chiller: TC1 on Thursday 2027-01-07, 09:00-09:30.`, with no warning. The reply
  says "4150 kg with rigging".
- The remark `From our 2027 lift plan, agreed with jo@plant.example:` does the same. `Date:
  2027-01-08` and `Duration: 2 h` below it were dropped too, so the lift got 30 min on the 7th.

**2. A quote without > is often read as a request, so "Thanks" moves a booking and "No thanks" makes
one.** Book the Rebar request, and amend it to 14:00-15:00. Then reply to the first confirmation:

    Thanks!

    Von: Quay Street lifts <lifts@quay-street.example>
    Gesendet: Donnerstag, 7. Januar 2027 06:30
    An: Ann <ann@steelfix.example>
    Betreff: Re: Rebar

    (the text of that confirmation)

- Right answer: it's left for the coordinator, and 14:00 stands, as happens with an English header.
  NOTES.md says that nothing is read below a mail header's From line, or a line like "On … wrote:".
- It did: `confirmed Rebar: TC1 on Thursday 2027-01-07, 09:00-09:30. Released Rebar, TC1 on Thursday
  2027-01-07, 14:00-14:30.`
- A French header (`De : …`) does the same, and so does each of these in place of the header:

      On 07/01/2027 06:30, Quay Street lifts <lifts@quay-street.example> wrote:
      On 7 Jan 2027 at 06:30, Quay Street lifts wrote:
      Am 07.01.2027 um 06:30 schrieb Quay Street lifts <lifts@quay-street.example>:
      ---- On Thu, 07 Jan 2027 06:30:00 +0000 Quay Street lifts <lifts@quay-street.example> wrote ---

- Above such a quote, `Cancel` is answered "It asks for more than one thing", and the booking stays.
  `No thanks, that's too early for us.` above a refusal books its offer. And thanks at 09:45 for the
  09:00 lift books it a second time, at 09:45.

**3. Changing the case or spacing of a crane's name gives false warnings.** Book the Rebar request,
change `"TC1"` to `"tc1"` in the site file, and run `show` or `book`.

- Right answer: no warning. NOTES.md says that a crane is known by its name, ignoring case and
  spacing, and nothing else has changed.
- It did: `WARNING: the site file no longer allows Rebar, TC1 on Thursday 2027-01-07, 09:00-09:30, …`

### For the owner to decide

Each of these was seen, and could hurt someone, but follows README.md or NOTES.md or isn't covered.

- **Rigging in other words is ignored.** The 4 t Chiller is confirmed with `Plus 2000 kg of rigging`,
  `2000 kg rigging` or `Riging: 2000 kg`. So it is with `Extra rigging: 1900 kg` after `Rigging: 100
  kg`, and with a Rigging line that's below `From: ann@steelfix.example`, or in an HTML part that
  follows the plain text and a picture.
- **A message that's cut short is taken as whole.** If the inbox ends at the `Rig` of its Rigging
  line, the Chiller is confirmed. The full message is then only left for the coordinator.
- **Declared rigging doesn't follow a request that counts as a new lift.** That's so for a new message
  for the offered day, and for an amendment from the Reply-To address that the confirmation went to.
  In that case the old booking stays as well.
- **Anyone can release a booking by forging From,** knowing only its load and day. With their own
  Reply-To, the real requester is never told.
- **Our own words can cancel a lift.** A confirmation has a 70-character line that ends in "Cancel."
  If a mail program wraps that word out of its > quote, a reply of "Thanks" cancels the lift.
- **A rigging firm's signature blocks its mail.** With `Acme Rigging Ltd | T: 020 7946 0000`, Accept
  is answered as unreadable, and so is a request with no Rigging line. Neither answer points to it.
- **With notice and no hold, Accept can fail for ever.** With 45 min of notice, accepting each new
  offer five minutes later was refused as too soon each time.
- **Within the notice, a different lift can take over a booking's start.** At 08:59, a reply with
  another load and other ends was confirmed for 09:00 on TC2, which had had no lift. Yet asking at
  08:30 for one more minute on the same lift was refused as too soon, and lost the booking.
- **A diary that's a broken link counts as empty,** so a slot that was taken was confirmed again.
