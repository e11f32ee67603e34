# Reviews

## 2027-01-09, of c6fe715
Two bugs, and six gaps for the owner to decide. Vehicles below are new, with 1,000,000 bytes of storage
and the default allowances, and run the sample daemon, unless a case says otherwise.

### What I tried
All from Rust callers that aren't committed. These found nothing wrong:
- 4,000 random fleets of two bases and four small vehicles, with overlapping meetings, raises, restarts,
  failed writes, damaged parts, and lost, late and repeated messages. No report was lost or altered, no
  allowance grew, no raise was undone, and every fleet drained. Drops for an arrival matched a model.
- This build in one fleet with each of three earlier ones (d53aa94, 50e4879 and 493e3bc), updated station
  by station, 60 times each. Every state was read, no receipt was false, and every report arrived.
  README.md's warning is right: at a base on d53aa94, a raised long report keeps starting again.
- A state and a summary cut at every byte, with each bit flipped, and each given as the other. Extreme
  ids, sizes, allowances and dates.
- Through the daemon, 10,000 reports took 7 s to hand over and 3 s to deliver. One of 10,000,000 bytes
  took 0.9 s, and one of 30,000,000 took 10 s.

### Bugs
**1. The sample daemon goes on after it meets a vehicle with its own id, and then loses a report.**
- **Input.** Vehicles A and B are both given id 1. A writes the urgent "The pump is broken", and B the
  routine "41 oryx". They come into range, and each one's `greet(1, …)` fails with `IdReused`. Then A
  meets vehicle 2, B meets base, A meets base, and vehicle 2 meets base, all unbroken.
- **Right answer.** A and B stop for good at that `IdReused`, and keep their bodies, as they do when
  `hear` gets it. `Problem.id_reused` says that a station whose id another has "has to stop", and
  README.md that the daemon stops after `IdReused`. This isn't the loss of state that README.md says
  can go unnoticed, since the library did notice.
- **What it did.** Neither stopped (`is_retired` is false), and all four later meetings succeeded. The
  receipt for "41 oryx" cleared the pump report from A and from vehicle 2. Base has only "41 oryx". The
  pump report is on no disk, and A lists nothing as held or damaged.

**2. A short report whose transfer broke is still offered first to everyone else.** It only costs time.
- **Input.** Vehicle 1 writes urgent report 1, of 2,000 bytes, and an hour later urgent report 2, of 100.
  It meets vehicle 2 for 1,000 bytes, so report 1's transfer breaks, and the meeting is ended. It then
  meets base for 1,000 bytes.
- **Right answer.** Base is offered 2 and then 1, and gets report 2. NOTES.md says "Each time that a
  short one's transfer breaks or is refused, it goes behind the other short ones of its urgency."
- **What it did.** Base was offered 1 and then 2, and got nothing. It got report 2 at a second meeting.

### Gaps for the owner to decide
Each follows from README.md or NOTES.md, and I saw each happen.
1. **A vehicle with a large backlog can't use a brief meeting at all.** Its summary takes about 9 bytes
   for each report that it holds. With 3,000 routine reports of 300 bytes and one urgent one, that's
   26,795 bytes, and ten meetings of 20,000 with base delivered nothing. With 2,000 they delivered 50
   reports, and with 500 they delivered 409. Should a summary be allowed to fill a meeting?
2. **A damaged report that was never sent takes space for good,** since its receipt can never come. After
   a body of 600,000 bytes is lost, writing it again, as README.md advises, fails with `StorageFull`. If
   another vehicle has a part of it, that stays too. One urgent piece of a lost report of 900,000 bytes
   still kept out an urgent one of 200,000 a year later. Should a ranger be able to give a report up?
3. **A carrier's damaged copy keeps a good one out, and nobody is told.** The truck's body of vehicle 1's
   urgent report is lost. In ten more rounds of meeting base and vehicle 1, it neither delivered the
   report nor was offered it again, and it kept 5 of the allowance. Should a carrier drop such a copy?
4. **Base can get a report as routine after it has listed the part as urgent.** Vehicle 1 hands over a
   routine report of 10,000 bytes, raises it, and gets two pieces to base. The carrier sends the rest.
   The last piece says `Routine`, its `Arrival` has no urgency, and the part is then gone. The sample's
   base keeps no report's urgency or time of writing at all. Should base be told that it was raised?
5. **The sample doesn't send a raised report in a meeting that has gone quiet.** In the ticket's case 2,
   with the first meeting left open, `offers` lists the report after the raise, but the daemon has no
   call that sends it. It waits for a new summary. The ticket asks for "even in a meeting that's already
   open", and README.md leaves that to a real daemon. Is that enough?
6. **A repeated summary can have a confirmed piece sent again,** which rule 8 doesn't allow for. With the
   library alone, base confirms two pieces, and the sender ends the meeting without starting a third.
   Base's summary from that meeting then arrives again, and `start_piece` gives the piece at 0. Base's
   reply says to go on from 4,000, so one piece is wasted. Is that acceptable?

## 2027-01-09, second review, of e45e02c
One more bug, and seven more gaps. The code is the same as in the review above, whose findings still
stand. Vehicles are as they were there. "The truck" has met base every other day for 60 days.

### What I tried
I looked at what the first review didn't: replaced states, the learning, long stays in range, the oldest
builds and the Rust boundary. All from callers that aren't committed. These found nothing wrong:
- `stet release --lib rust` passes, and the demo prints what README.md shows.
- 1,200 states and 1,200 summaries from each of the two oldest builds (928fb6c and a0b9199), after random
  broken meetings. This build read the same reports, allowances, receipts and scores, and every fleet drained.
- Bodies of 13 sizes from 1 to 1,000,000 bytes, most at a piece's edge, through a carrier to base. They were
  all zeros, all ones, or filled with the library's own summary or saved state. An empty one is refused.
- Four fleets at once, on threads with 128 KB of stack, with 60,000 reports each and a restart every 100.
  Memory stayed under 6 MB, and each author's state ended at 177 bytes.

### Bugs
**1. When a station's state is replaced, the sample daemon deletes reports that exist nowhere else.**
- **Input.** Vehicle 1 delivers "41 oryx", and later the urgent "The pump is broken". The receipts clear
  its copies. A bit of base's state is then flipped, so `Daemon::restart` fails with `Damaged`. As README.md
  says, base gets a new id: `Courier::base(100).save()` is stored as the state on the same disk, and the
  daemon is restarted.
- **Right answer.** Both bodies stay on the disk, or the daemon refuses to start. They're whole, they're the
  only copies, and their receipts are out. README.md tells a station in this position to take a new id, and
  doesn't say to move its bodies away first.
- **What it did.** The restart succeeded, and deleted both, with no warning. Vehicle 1's next meeting with
  base succeeded too. Neither report is on any disk.
- **With a backup of the state,** taken between the two deliveries, the restart deleted the pump report. Base
  stopped with `IdReused` at its next meeting, too late to leave "its bodies on the disk" as NOTES.md says.
- **In a vehicle,** either kind of restart deleted an urgent report that was never sent, and `damaged_reports`
  was empty. So there's nothing from which to "write its own reports again".

### Gaps for the owner to decide
Each follows from README.md or NOTES.md, and I saw each happen.
1. **One break can keep a short urgent report from base for as long as newer ones keep coming.** A report of
   1,800 bytes breaks once. Before each of the next 50 meetings with base, of 2,500 bytes each, the ranger
   writes an urgent one of 600. Base got all 50, and never the first, which goes behind even those written
   after its break. Without that break, it arrives at the first of them. Should it get its turn back?
2. **One broken transfer can tie up a whole allowance.** A new vehicle's urgent report of 1,500 bytes breaks
   on its way to the truck, in a meeting of 1,000. All 7 are set aside, and the truck has no copy. Three
   vehicles that had just been at base then got nothing. The report waits for the truck or base. Should a
   sender always keep some back?
3. **One piece of an urgent report can empty every vehicle that it meets.** Twenty vehicles each carry ten
   routine reports of 60,000 bytes. The author of an urgent one of 950,000 meets each for 4,000 bytes. All 200
   copies were dropped, each vehicle then had no room for an urgent report of 60,000, and the author still had
   its allowance of 7. Should anything limit how many parts a report has, or how long an idle one keeps space?
4. **A patrol that has just stayed at base rates itself above the truck.** It's parked there for two days,
   and the radio reconnects every 6 hours. A day after leaving it scores 874,084, and the truck 794,108. It
   met the truck on days 1, 3 and 5, and handed over its routine report only on day 5. After a stay that
   counted as one meeting, it did so on day 1. Should one stay count as several visits?
5. **One meeting with base under a wrong clock wipes what was learned.** The truck's clock says 1970 for one
   such meeting, and is then right again. Its score fell from 764,697 to 0, so a patrol that was last at base
   12 days before kept a routine report from it. It took eight more visits, or 16 days, to get back above
   764,697. Should a wild date be ignored?
6. **The sample goes silent while it's still in range.** A vehicle's urgent parcel to base is lost. The daemon
   has no call that sends it again. It greets base three more times, and once more after a restart, and base
   answers none of them. Nothing moves until base's daemon greets it, which README.md never tells a daemon
   to do for a peer that hasn't left. It says that after a break "there's nothing to do". Should it say to
   start the meeting again after a silence?
7. **A crash can undo the stop after `IdReused`, and then a report is lost.** README.md names the crash, but not
   the loss. Vehicle 1 delivers a report, is wiped, and writes an urgent one under the same id. Base's summary
   stops it, but the write of that mark fails, and it restarts. It then meets a new vehicle and base, with no
   error, and the old receipt clears the new report, which base never had. Is that rare enough to accept?
