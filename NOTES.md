# Notes

## Open questions about the spec
None.

## Rules that must always hold
1. The copy allowances for a report never add up to more than it began with, even if a transfer
   breaks, a station restarts, or a message or a piece is lost, late or repeated.
2. My own report stays in my vehicle until a receipt for it arrives, even if its body is damaged. One
   that has never been sent stays whatever arrives.
3. There's a receipt only for a report that reached base whole, and a vehicle never forgets a receipt.
4. When space runs out, routine parts are dropped first, then routine carried reports, then urgent
   parts, and then urgent carried reports. Nothing is dropped while there's room, or for a report or a
   piece that's then refused.
5. A vehicle never holds more than fits in its storage, where a part counts as its whole report.
6. Urgent reports are offered before routine ones, and base is offered everything that it lacks.
7. A summary passes on every receipt that its sender has, and never one for a report in a gap. It may
   grow with the number of gaps, but not with how many reports were delivered after one.
8. Once a station has confirmed a piece, no later meeting sends it that piece again, unless the part
   was dropped or damaged.
9. A report that's put together from pieces is exactly what its author wrote, whoever sent them. Until
   then it's not a copy, and gets no receipt.
10. Once I've raised a report, it stays urgent in my vehicle until its receipt arrives.
11. A raised report is still the same report: one receipt clears every copy, routine or urgent.
12. Restarting a station never deletes the only copy of a report that it had accepted.
13. Hearing a summary again changes neither my score nor what I'm to send.

## Other rules
- An allowance counts further copies. Handing a report to a vehicle costs one, plus the allowance that
  goes with it. Routine reports begin with 3 and urgent ones with 7, unless the settings say otherwise.
- Only its author raises a report, while it holds it. Just its urgency changes, so it keeps a routine
  report's allowance. If its transfer broke while it was routine, that still counts in the order of offers.
- Copies that were handed over before a raise stay routine, and so does a parcel that was on the air.
- Routine and urgent pieces of one report go into the same part. The part is urgent from the first urgent
  piece that it takes, and so is the copy that it becomes, even if a routine carrier finishes it.
- Delivering to base costs nothing, so a copy with no allowance left waits for base.
- A routine report goes only to a vehicle whose score is at least as good, and an urgent one to any.
  The last of an allowance is saved for a vehicle whose score is better.
- What's left of an allowance is split roughly in proportion to the two scores.
- A meeting raises familiarity with a station by a quarter of what's missing, at most once in 6 hours,
  and familiarity halves in 14 days. A vehicle's score is its familiarity with a base or, if that's
  more, half of another vehicle's score times its familiarity with that vehicle.
- If the clock is set back, a meeting that's now dated in the future fades as if it were that far in
  the past.
- After a jump, the clock has come back when the familiarity from before it, faded to now, is the higher
  of the two. If the jump was backward, the clock also has to be over 365 days from the last meeting with
  that station, or one that stayed at its new date would come back just by running.
- Within an urgency, short reports are offered first, the oldest first by its author's clock. Each time
  that a short one's transfer breaks or is refused, it goes behind the short ones that the vehicle then
  holds, but stays ahead of any that's written afterward.
- A transfer has broken, for offers to every station, once its meeting is ended with no reply, even if the
  peer took the copy. If its meeting is never ended, as after a restart, it counts when the two next meet,
  and only if the peer didn't. One break moves a report once.
- Long reports follow: the fewest bytes still to send to this peer first, then the oldest, then the
  lowest id. A break doesn't move one back.
- Urgent reports stay ahead of routine ones, however often they break. So a long one holds up that
  vehicle's routine ones until the peer has all of it.
- A peer that has a part needs no room to be offered the rest. The other rules for an offer apply to
  every piece, though only the last is paid for.
- A station whose build is from before pieces is sent a long report whole, since it would refuse each.
- Someone else's routine report takes only free space, and their urgent one displaces only routine
  parts and routine carried reports. The oldest are dropped first, by their authors' clocks, and a
  dropped copy's allowance is gone for good.
- A ranger's own routine report may push out an urgent part or a carried urgent report, once no routine
  one of either is left.
- A part stays until it's finished, displaced, cleared by a receipt or found damaged. It never expires.
- Base takes a late piece, as it does a late parcel. A vehicle takes neither.
- A part that's missing from the disk, or cut short, is found when the next piece of its report arrives,
  and an altered one at the last piece. It's listed until then. The report starts again in that meeting.
- A reply tells only of its own report's part. So if a part is dropped during a meeting, its sender may
  waste one piece in finding that out.
- A vehicle that's full of its own reports refuses another. The daemon has to tell the ranger.
- A vehicle doesn't tell its peer of the room that the peer's receipts have just freed. So one that was
  full of delivered reports may be offered nothing until the next meeting.
- Vehicles are trusted, and messages aren't signed.
- A parcel whose body is cut short or altered counts as lost, and gets no reply.
- The sample daemon's list of damaged reports has only the vehicle's own, lowest number first, so a
  base lists none. Asking changes nothing, and works even after `id_reused`.
- One parcel or piece at a time is open from a station to each peer. If the two never meet again, the
  allowance that was set aside for it stays there.
- There may be several bases, and any one's receipt counts. Each reports a report as `delivered` once,
  so two bases may both get it. A base writes no reports.
- The daemon chooses a station's id. `id_reused` doesn't catch every loss of state under the same id.
- A station that hears of a report of its own that it doesn't recall sending, or of a ticket that it
  doesn't recall issuing, refuses the message with `id_reused`. A greeting to its own id fails in the
  same way. The sample daemon then refuses every meeting, new report and raise, and leaves its bodies on
  the disk.
- A vehicle's state accounts for the bodies that it holds, and a base's for those that it has receipts
  for. Parts never stop a daemon from starting. It deletes those that its state doesn't list.
- A report whose writing failed on a disk error may have been saved anyway, so a ranger who writes it
  again may send it twice. A raise that failed may have been saved too, and is safe to repeat.
- A vehicle's settings are fixed when it's first started.
