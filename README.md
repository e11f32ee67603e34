# Patrol Report Courier
Rangers spend days out of network coverage, and their field reports have to get back to base. This
library lets their vehicles carry each other's reports. When two vehicles briefly meet, it decides which
reports to hand over first, and how far each may spread. It learns who tends to reach base, and frees
the space that a report took once it's known to have arrived.

The library is written in Stet, and is called by a Rust program in each vehicle and at base. That
program, the *daemon*, keeps the radio, the clock and the disk. The library only makes the decisions.

## The words used here
- A **station** is a vehicle or a base, and a **peer** is another station that's in radio range.
- A **report** is urgent or routine. The vehicle where it was written is its *author*, and any other
  that holds a copy is a *carrier*. Its contents are its **body**, which the daemon stores.
- A copy's **allowance** is how many further copies may be made from it. A routine report begins with 3
  and an urgent one with 7, unless the settings say otherwise. Handing it to a vehicle uses up one, and
  the two vehicles split the rest.
- A **receipt** says that a report has reached base. Receipts spread at every meeting, and clear that
  report's copies. An author numbers its reports, and a *gap* is a number that has no receipt yet,
  though a later one has.
- A vehicle's **score** rates how well it gets reports to base, from 0 to 1,000,000. It's learned from
  the vehicle's past meetings.
- A **summary** is the message that each station sends when a meeting begins. It gives the sender's
  score, its receipts, the reports that it holds and the room that it has left.
- An **offer** is a report that the library says to hand to a peer.
- A **parcel** is the message that hands over one report, and it's sent with the body. The peer sends
  back a *reply*, and the two make up a *transfer*.
- A **long** report has more than 2,000 bytes, as one with a photo does, and any other is *short*. A
  long one goes in **pieces**, and what a station has of it so far is a **part**.
- A station's **state** is what the library has to remember across a restart.

## Try it
You need Stet and Cargo. Run these in the project's folder, to build the library as a crate and then
run the demo:
```sh
stet build --lib rust courier.stet -o dist/rust
cargo run --offline --manifest-path hosts/rust/Cargo.toml
```
The demo simulates three months in a park, with eight patrols and a supply truck. It prints how long
reports took to reach base, first without any copies and then with them:
```text
Each carries its own: 1092 of 1092 delivered; median 221 h if urgent, 190 h if routine
With the courier: 1092 of 1092 delivered; median 70 h if urgent, 88 h if routine
Learned scores, of the patrols and then the truck: [328563, 249331, 299727, 355943, 218788, 301183, 177765, 246422, 764705]
```

## Get a report to base
Once the crate is built, make a program that depends on it:
```sh
cargo new --vcs none tmp/example
cargo add --offline --manifest-path tmp/example/Cargo.toml --path dist/rust
```
Put this in tmp/example/src/main.rs. A ranger hands a report to the truck, the truck takes it to base,
and its receipt comes back the same way.
```rust
use std::time::SystemTime;
use stet_courier::{Courier, Settings, Urgency};

type Result<T> = std::result::Result<T, Box<dyn std::error::Error>>;

/// Has two stations swap summaries, and the first hand over all that it has to offer.
fn meet(sender: &mut Courier, receiver: &mut Courier) -> Result<()> {
    let (from, to, now) = (sender.id()?, receiver.id()?, SystemTime::now());
    let (to_receiver, to_sender) = (sender.encounter(to, now)?, receiver.encounter(from, now)?);
    receiver.hear_summary(&to_receiver, now)?;
    sender.hear_summary(&to_sender, now)?;

    while let Some(offer) = sender.offers(to)?.first() {
        let parcel = sender.start_transfer(to, &offer.report.id)?;
        let reply = receiver.receive(&parcel)?.reply;
        sender.finish_transfer(&reply)?;
        println!("Station {from} to station {to}: {:?}", reply.outcome);
    }

    sender.end_meeting(to)?;
    receiver.end_meeting(from)?;
    Ok(())
}

fn main() -> Result<()> {
    let settings = Settings::with_defaults(1_000_000); // Each vehicle stores this many bytes.
    let mut base = Courier::base(0)?;
    let mut ranger = Courier::vehicle(1, &settings)?;
    let mut truck = Courier::vehicle(2, &settings)?;

    // The library is told only the size of the report's body.
    let pump = ranger.write(Urgency::Urgent, 300, SystemTime::now())?.id;

    meet(&mut ranger, &mut truck)?;
    meet(&mut truck, &mut base)?;
    assert!(base.has_receipt(&pump)? && ranger.holds(&pump)?);

    meet(&mut ranger, &mut truck)?;
    assert!(ranger.has_receipt(&pump)? && !ranger.holds(&pump)?);
    println!("The receipt has cleared the ranger's copy.");
    Ok(())
}
```
Run it with `cargo run --offline --manifest-path tmp/example/Cargo.toml`, and it prints:
```text
Station 1 to station 2: Carried
Station 2 to station 0: Delivered
The receipt has cleared the ranger's copy.
```

## Write a daemon
The example has no radio and no disk. In a daemon, `encode` and `decode` turn messages into bytes for the
radio and back, and `save` and `Courier::restore` do the same for the state.

**Start a real daemon from the sample,** which is [lib.rs](hosts/rust/src/lib.rs) and
[storage.rs](hosts/rust/src/storage.rs) in hosts/rust/src, and replace its simulated disk and radio. What's
proved below depends on the daemon following these five rules:
- **Save before you send.** After each call that changes the courier, store any new body or piece, then
  store `save()`, and only then send the message and delete the bodies and parts that the call named.
  If storing fails, send nothing, and restore the last state that was saved.
- **At a restart, delete only what a crash left behind.** Any other body that the state doesn't account
  for may be the only copy. So before the sample stores or deletes a body, it lists it on the disk, with
  the checksum of the state that would leave it over. It empties that list before it answers anyone.
- **Call `receive` only with a whole, checked body.** The author makes a `body_checksum`, which is
  stored and sent with the body from then on. Check `is_whole_body` before you send a body, and
  before you receive its parcel.
- **Give each station its own id.** One that loses its state, or goes back to an older one, needs a
  new id, and has to write its own reports again. If any call fails with `IdReused`, stop for
  good, even across a restart, since a later message may be accepted and clear the wrong report.
  **`IdReused` doesn't catch every loss of state.** If such a vehicle first hands a new report to a
  peer that has never heard of the old one with that number, the old one's receipt can clear the new
  one, and nobody is told.
- **Keep strangers off the radio.** Messages aren't signed.

**Show the ranger the vehicle's own damaged reports.** The sample's `damaged_reports` lists those whose
bodies are missing or damaged on its disk, with each one's id, urgency and time of writing. The vehicle
can't send them, so a real daemon has to show this list, and the ranger can then write each again as a
new report. Base may then get both, since a good copy may already be on its way. A damaged report stays
held and listed, and keeps its space, until its own receipt arrives.

The capacity counts only the bodies that are held, and each part as its whole body. Leave room on the
disk for the state, and for one more body, since a new one is stored before its part, or whatever it
displaces, is deleted.

When a peer goes out of range, call `end_meeting` and save the state, as the sample's `end_meeting` does.
A transfer that has had no reply then counts as broken. Its allowance stays set aside, and the next meeting
of those two shows whether to give it back. A short report whose transfer breaks or is refused *loses its
turn*. Within its urgency, it goes behind the short ones that are then held, and stays ahead of those
written afterward. **That relies on the authors' clocks.** A later report still goes ahead of it if it's
dated before one that was held at the break, or has the same date and a lower id.

The daemon may skip an offer. Offers change as the peer fills up, so `start_transfer` can refuse one with
`NotOffered`. The sample only looks at them when it hears a summary or a reply. A daemon that stays in
range, as at base, should also look when it gets a new report, or raises one.

## Limits
- **A large backlog can fill a brief meeting.** The summary of 3,000 held reports takes about 27,000
  bytes, and a vehicle's peer can't send it anything until that has arrived.
- **A damaged report that was never sent keeps its space for good,** since its receipt can never come.
- **A carrier's damaged copy keeps a good one out.** The carrier can't send it, and isn't offered the
  report again.
- **One piece of a large urgent report can drop all of a vehicle's carried routine reports.** The first
  piece takes the space for the whole report, and a part never expires.
- **One broken transfer can tie up a whole allowance.** Until those two vehicles meet again, the sender
  may then be able to hand the report only to base.
- **A patrol that's parked at base for two days can outrank the truck,** which calls there regularly. If
  its radio keeps reconnecting, that counts as a new visit every 6 hours.
- **Two senders of one report at once may each send every piece.**
- **After a silence in range, both daemons have to greet again,** by sending new summaries. The sample
  sends a lost parcel or piece again only once it has heard a new summary from the peer.
- **A crash before the stop for a reused id is marked can lose a report.** If the daemon crashes after
  `IdReused` and before that's on its disk, it carries on, and an old receipt may clear a new report.

## Replacing a station's state
If a new state or a backup doesn't account for every body on the disk, `Daemon::restart` changes nothing,
and fails with `UnknownBodies`, which lists those bodies in order of their ids. To replace a state:
1. Stop the daemon, and keep a copy of its whole disk.
2. Store the `save()` of a new `Courier::vehicle` or `Courier::base` as the state, with an id that no
   station has had. A backup starts too, but it's unsafe, since it has the old id.
3. Restart, and move each body that the refusal lists to somewhere safe. At base they're delivered
   reports, which nobody will send again.
4. Restart again. It now starts, and deletes any parts that the state doesn't know. A disk that was marked
   after `IdReused` stays marked, so in that case start on an empty one, with `Daemon::new`.
5. In a vehicle, write again each moved report that has the old id as its author. The others are still
   with their own authors. Base may get some twice.

## A wrong clock
When a meeting is dated more than 365 days before or after the last one with that station, what had been
learned of the station is set aside. Once the clock comes back, that counts again, faded as usual, and
learning goes on from it. The meetings under the wrong clock add nothing to it.
- Only the latest jump is remembered for each station, so two different wrong dates in a row lose it.
- A clock that stays at its new date learns afresh.
- **A jump of 365 days or less is taken as time that has passed,** whichever way it goes. So one meeting
  under a clock that's months out still wipes nearly all that was learned of that station.

## Raising a report
`raise(&id)` makes one of the vehicle's own reports urgent, at any time while it holds it, even if its
body is damaged. Save the state afterward, as the sample's `raise` does. From then on the vehicle lists
and sends it as urgent, even in a meeting that's already open. Its id, body, size, time of writing and
allowance stay as they are, and nothing lowers it again. Raising one that's already urgent changes
nothing. Someone else's report, or one that isn't held, is refused with `NotRaisable`.

**Base may still get a raised report as routine.** Copies that were already handed over stay routine,
and their carriers aren't offered it again. It's still one report, which a base reports as delivered
once, and one receipt clears every copy.

A long report goes on from the part that a peer has. That part is urgent from the first urgent piece
that it takes, and stays so even if a routine carrier sends the rest. That carrier's pieces still say
that the report is routine, and a base keeps no record of the urgency once the report is whole.

## Long reports
A long report goes in pieces of 2,000 bytes, each with its own reply. The receiver keeps its part across
meetings and restarts, and any station that may offer it the report goes on from the part's end. A part
isn't offered to anyone and gets no receipt, and only the last piece costs any allowance.
- **To send** an offer that `is_in_pieces`, give its body and checksum to `start_piece`, in place of
  `start_transfer`. It returns the next piece, or `Damaged` if the body isn't whole. A piece's bytes are
  inside its message, so `decode` refuses one that's damaged on the air. Give the reply to
  `finish_transfer`, and look at the offers again.
- **To receive** a piece, give it to `receive_piece`, with what the disk has of its part. `Arrival.part`
  says whether to write the piece at its `start`, delete the part, or leave it. If the outcome is
  `Carried` or `Delivered`, first store the body, which is the part up to `start` and then the piece. A
  part that's missing, or fails its author's checksum, is thrown away, and the report starts again.
- **To delete** a report that a call lists as dropped or cleared, delete its part if it has one, and
  otherwise its body. No report has both. A whole parcel can end a part too, so heed its `Arrival.part`.
- **To see what's coming,** call `parts`. It gives each part's report, and the bytes that have arrived.

A piece and its reply take about 125 bytes besides the contents, so a meeting needs some 2,125 bytes after
its summaries to move a long report on.

## While a fleet is partly updated
This build reads every earlier state and message, including a long report that's sent whole. No earlier
build can read the state that this one saves, so don't take a station back to one.

**From the build that has pieces but can't raise, update the bases first.** The two have the same
messages, and that build takes a raised report as any urgent one. But it throws a part away when a
piece differs from it in urgency. So a long report that's raised starts again there, each time that an
urgent sender follows a routine one, or the other way around.

**From a build before pieces, update the vehicles first, and the bases last.** Every vehicle can then
deliver to base throughout. Such a build reads this one's parcels and the replies to them, but **refuses
all of its summaries and pieces as `Damaged`.** It never takes a piece for a report, and no report is
lost. In a meeting of the two:
- The updated station still hands over its reports, and learns the other's receipts. It sends long
  reports whole, so those start from nothing if they break.
- The other hands over nothing, even to base, and learns no receipts, so it frees no space.

## What's proved
Stet checks a proof of each of these rules, for every input and not only those that a test tries.

The first six hold for any number of vehicles and bases, with any settings (proved.stet). Messages and
pieces may be lost, delayed, reordered or repeated, disks may damage parts, and stations may restart or
raise a report at any time.
- A report's copies and allowances, in vehicles and on the air, never add up to more than the one copy
  and the allowance in its author's settings.
- Until a base has answered `delivered` for a report, nobody has a receipt for it, and its author
  still holds it. Only a base gives that answer, and each does so at most once.
- Once a report is raised, its author holds it as urgent until it has the receipt.
- A station that has a report's receipt has no copy or part of it, routine or urgent.
- The reports in a vehicle, with each part at its full size, never take more than the capacity in its
  settings.
- No message falsely tells a station that its id was reused.

The rest are proved of each call.

**Writing and keeping reports**
- A ranger can write a report whenever it fits beside the vehicle's own, and it begins with the allowance
  in the settings. A held report's size and time never change, and only a raise changes its urgency.
- A raise succeeds exactly when the station wrote the report and holds it, so never at base. It makes
  that report urgent, and changes nothing else. No call makes an urgent copy or part routine.
- An author keeps its report until it has the receipt, and no receipt is ever forgotten.
- No message makes an author give up a report that it has never started to send, even if it has lost
  some of its state. That leaves out reports saved by the first build, which didn't record this.
- A copy leaves a vehicle only for a receipt, or for a new report that didn't fit, and the call names it.
- Parts are dropped before copies of the same urgency. Nothing urgent is dropped while a routine part or
  a carried routine copy is left.

**Meetings**
- A summary tells just what the station holds and has receipts for, and where its parts end. It and each
  reply tell the room that's left. A station that accepts a summary gains just those receipts, so none
  for a report in a gap.
- Urgent reports are offered before routine ones, and base is offered everything that's held.
- A vehicle is offered just the reports that NOTES.md allows for the two scores, less those that it's
  known to have or to have no room for.
- A summary or a reply that's a repeat, or is older than one that was already heard from its station,
  opens no meeting, and doesn't change what an open one knows. That holds after the meeting has ended, and
  after a restart. Such a summary's receipts count, but it changes no score, allowance or turn.
- Ending a meeting gives the report of its open transfer a turn behind every short one that's held, and
  changes no allowance. Ending it again, or learning how that transfer ended, doesn't move the report
  again, and none of these moves any other. That offers follow those turns is only tested.
- A base answers a parcel with `delivered` exactly when it had no receipt for the report. A vehicle
  carries one exactly when the report is new to it and fits, unless it has already answered that parcel,
  or the parcel is from an earlier meeting.
- After a sender has heard a summary, the receiver takes every parcel that it sends, if no message is
  lost, no id was reused, and nothing else happens at either station. That leaves out pieces, and the
  usual meeting, in which both send at once.

**Pieces.** The code checks a part for damage at each piece, and the whole body at the last. The proofs
take that check's word. That it passes good pieces and catches bad bodies is only tested.
- Unless the check finds damage, a piece is taken exactly when its whole report would be, and it begins
  where the part ends, or at 0 if there's none. Only a first piece displaces anything, and never at base.
- Pieces make a copy or earn a receipt only at the last, and only if the check passes. No piece is made
  from a body that fails `is_whole_body`.
- A part stays as it is until it grows by a piece, is dropped, fails the check, or is cleared by a
  receipt or the whole report. The call says which part has changed.
- A piece that's sent straight after a fresh summary begins where the peer's part ends, whoever began
  that, and is those bytes of the sender's body.
- Routine and urgent pieces of one report go into the same part. The part, or the copy that it becomes,
  is urgent exactly if it already was, or the piece that it takes is.

**Refusals and saving**
- Once it's decoded, a message is refused only if it's misaddressed or shows that an id was reused. A
  call that's refused changes nothing.
- What `save` returns can be restored, and only the meetings are lost. A message decodes as it was
  encoded. A body of the wrong length never passes `is_whole_body`.

**Where the proofs stop.** They're about the library, which never stores a body, so a report is "held"
even if the disk has lost it. They assume that the daemon follows the five rules under "Write a daemon", and
that each message that's decoded is one that was sent. The rules for a whole fleet also assume that every
station has always run this build, so they don't cover an update.

## What's only tested
Tests show each of these for the cases that they try, and nothing proves them.
- The checksums catch an altered message, state, part or body, and so a report that's put together from
  pieces is what its author wrote. Each is a CRC-32, which misses about one random change in four billion.
- A long report's first piece is taken, and a good part is never thrown away as damaged.
- No confirmed piece is sent again, over a whole series of meetings.
- A broken transfer's allowance does come back. Reports do get through in the end, even past larger ones
  of their urgency when every meeting is brief.
- Scores are learned as NOTES.md says, and outlast a wrong clock as described above.
- Offers of one urgency come in the right order, so a report that lost its turn stays ahead of later ones.
- An allowance is split by the two scores. The oldest report is dropped first, and dropping stops once
  there's room.
- An earlier build's states and summaries are still read, and a parcel keeps its bytes. A build before
  pieces refuses a summary or a piece, which is tested with a copy of one such build's types.
- A summary takes 3 more bytes than it did before pieces, and about 10 for each part.
- The sample daemon follows the rules above, with a disk and a radio that are simulated. Its tests cut a
  meeting at every byte, and damage bodies, pieces and parts, and check which reports it then lists. The
  longest body that they send is 1,000,000 bytes. They also fail each write of three runs of meetings, two
  of them with pieces, with and without a crash. They fail a raise's write in the same ways, and check
  that the daemon stops after a message or a greeting fails with `IdReused`. The simulated disk never
  fails a read, or loses a write that it has confirmed.
- A restart never deletes a report that was accepted. After each step and crash of those runs, the disk
  is tried with the station's earlier states, and with a new base's and a new vehicle's.

Arguments' ranges are checked on every call. A summary, a list of offers and a saved state each grow
with the number of reports held. A summary and the state also grow by a few bytes for each gap in an
author's delivered reports, however many follow it. The largest backlog that's tested is 10,000
reports, with 5,000 gaps. A sender checks the whole body before each piece, so that work grows with the
square of a report's size. It's about 13 ms in all for 1,000,000 bytes, and 1 s for 10,000,000.

## Working on the library
| Where | What's there |
|-|-|
| courier.stet | A station's type, the promises that every call keeps, and the calls that only read it |
| courier/ | The other calls that Rust can make, in a file for each job |
| core/ | What those calls are built from, such as space, turns, scores, routing and receipts |
| proved.stet | The proofs about a whole fleet |
| tests/ | The tests of whole stations, by subject. A module's own tests are beside it |
| hosts/rust/ | The sample daemon, the demo and their tests, which also run the example above |

NOTES.md has the rules that must always hold, and the details that this page leaves out. To check a
change, run `stet prove --thorough` and then `stet test --thorough --scripts`.
