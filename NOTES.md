# Notes

## Open questions about the spec
None.

## Rules that must always hold
1. The copy allowances for a report never add up to more than it began with, even if a transfer
   breaks, a station restarts, or a message or a piece is lost, late or repeated.
2. My own report stays in my vehicle until a receipt for it arrives, even if its body is damaged. One
   that has never been sent stays whatever arrives.
3. There's a receipt only for a report that reached base whole. One that's put together from pieces is
   exactly what its author wrote, whoever sent them, and until then it's not a copy.
4. A vehicle never forgets a receipt. A summary passes on every one that its sender has, and never one
   for a report in a gap. It may grow with the number of gaps, but not with how many reports were
   delivered after one.
5. A vehicle never holds more than fits in its storage, where a part counts as its whole report. When
   space runs out, routine parts are dropped first, then routine carried reports, then urgent parts, and
   then urgent carried reports. Nothing is dropped while there's room, or for a report or a piece that's
   then refused.
6. Urgent reports are offered before routine ones, however often they break, and base is offered
   everything that it lacks.
7. Once a station has confirmed a piece, no later meeting sends it that piece again, unless the part
   was dropped or damaged.
8. Once I've raised a report, it stays urgent in my vehicle until its receipt arrives. It's still the
   same report, so one receipt clears every copy, routine or urgent.
9. Restarting a station never deletes the only copy of a report that it had accepted.
10. Hearing a summary again changes neither my score nor what I'm to send.

## Other rules
**Who gets a copy**
- Delivering to base costs nothing, so a copy with no allowance left waits for base.
- A routine report goes only to a vehicle whose score is at least as good, and an urgent one to any.
  The last of an allowance is saved for a vehicle whose score is better. What's left of an allowance
  is split roughly in proportion to the two scores.
- Those rules apply to every piece too, but a peer that has a part needs no room to be offered the rest.
- There may be several bases, and any one's receipt counts, so two may both get a report. A base writes
  no reports.

**Scores**
- A meeting raises familiarity with a station by a quarter of what's missing, at most once in 6 hours,
  and familiarity halves in 14 days. A vehicle's score is its familiarity with a base or, if that's
  more, half of another vehicle's score times its familiarity with that vehicle.
- If the clock is set back, a meeting that's now dated in the future fades as if it were that far in
  the past.
- After a jump, the clock has come back when the familiarity from before it, faded to now, is the higher
  of the two. If the jump was backward, the clock also has to be over 365 days from the last meeting with
  that station, or one that stayed at its new date would come back just by running.

**The order of offers**
- Within an urgency, short reports go first, the oldest first by its author's clock, unless one has lost
  its turn. Long reports follow: the fewest bytes still to send to this peer first, then the oldest, then
  the lowest id. A long one never loses its turn, so if it's urgent, it holds up that vehicle's routine
  ones until the peer has all of it.
- A turn is lost for offers to every station, and stays lost if the report is then raised. A meeting that's
  ended with no reply costs the turn even if the peer took the copy. If the meeting is never ended, as
  after a restart, the turn is lost when the two next meet, and only if the peer didn't.

**Space**
- Someone else's routine report takes only free space, and their urgent one displaces only routine
  parts and routine carried reports. A ranger's own report, even a routine one, may displace urgent ones
  too. The oldest are dropped first, by their authors' clocks, and a dropped copy's allowance is gone for
  good.
- A vehicle that's full of its own reports refuses another. The daemon has to tell the ranger.
- A vehicle doesn't tell its peer of the room that the peer's receipts have just freed. So one that was
  full of delivered reports may be offered nothing until the next meeting.
- A vehicle's settings are fixed when it's first started.

**Transfers**
- One parcel or piece at a time is open from a station to each peer. If the two never meet again, the
  allowance that was set aside for it stays there.
- A parcel that's on the air when its report is raised stays routine.
- Base takes a late piece, as it does a late parcel. A vehicle takes neither.
- A parcel whose body is cut short or altered counts as lost, and gets no reply.
- A part that's missing from the disk, or cut short, is found when the next piece of its report arrives,
  and an altered one at the last piece. It's listed until then. The report starts again in that meeting.
- A reply tells only of its own report's part. So if a part is dropped during a meeting, its sender may
  waste one piece in finding that out.
- A station that hears of a report of its own that it doesn't recall sending, or of a ticket that it
  doesn't recall issuing, refuses the message with `IdReused`. A greeting to its own id fails in the
  same way.

**The sample daemon**
- After `IdReused`, it refuses every meeting, new report and raise, and leaves its bodies on the disk.
- Its list of damaged reports has the lowest number first, and a base's is empty. Asking changes nothing,
  and works even after `IdReused`.
- A vehicle's state accounts for the bodies that it holds, and a base's for those that it has receipts
  for. Parts never stop a daemon from starting.
- A report whose writing failed on a disk error may have been saved anyway, so a ranger who writes it
  again may send it twice. A raise that failed may have been saved too, and is safe to repeat.
