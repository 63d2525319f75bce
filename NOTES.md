# Notes

## Open questions about the spec
- **What makes two requests versions of one lift?** The spec doesn't say. They are if they come from
  the same address, and either the later one replies to the earlier (or to its answer), or both name
  the same load on the same day. So two lifts of "Rebar" on one day need different names.
- **Does a refused amendment keep the earlier booking?** No, since the spec says that it supersedes
  it, and the old booking may be for a weight that's now known to be wrong. The refusal says so.
- **Does a slewing zone mean the whole circle?** It's taken to be the arc that a lift sweeps, out to
  the tip of the jib and seen from above. Heights, counter-jibs, idle cranes and the slew from one
  lift to the next aren't considered, and there's no margin of space or time between lifts.
- **What's offered when the working day is full?** The earliest slot of the next day that has one.

## Rules that must always hold
1. Two lifts whose jibs sweep the same space never run at the same time, and a crane does one lift
   at a time.
2. No crane is booked for more than its chart allows at the lift's radius, counting the rigging.
3. No jib is booked to sweep over an exclusion area.
4. The slot that I'm offered with a refusal works when it's offered, and no earlier one does.
5. I get exactly one answer to each request, at my address and referring to my message, even if a
   run is interrupted or repeated.
6. Requests are served in the order that they came in, and only my own later request can replace my
   booking.
7. No mail is lost from either mailbox.
