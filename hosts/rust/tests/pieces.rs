//! Sends long reports between daemons, through meetings that break and disks that are damaged.

use patrol::{meet, Daemon, Packet, Result};
use std::time::{SystemTime, UNIX_EPOCH};
use stet_courier::{decode, Courier, Message, Outcome, ReportId, Settings, Urgency};

const NOW: SystemTime = UNIX_EPOCH;
const UNBROKEN: usize = usize::MAX;

fn vehicle(id: u32) -> Result<Daemon> {
    Daemon::new(Courier::vehicle(id, &Settings::with_defaults(1_000_000))?)
}

fn base(id: u32) -> Result<Daemon> {
    Daemon::new(Courier::base(id)?)
}

fn photo(size: usize) -> Vec<u8> {
    (0..size).map(|at| (at % 251) as u8).collect()
}

/// What one side of a meeting sent.
#[derive(Default)]
struct Sent {
    /// Where each piece began, and its length.
    pieces: Vec<(usize, usize)>,
    outcomes: Vec<Outcome>,
    /// The packet that the end of the meeting cut off.
    lost: Option<Packet>,
}

/// Has a meeting in which only one side sends, and that ends after `count` replies.
fn send(sender: &mut Daemon, receiver: &mut Daemon, count: usize) -> Result<Sent> {
    let mut sent = Sent::default();
    let mut next = sender.hear(&receiver.greet(sender.courier.id()?, NOW)?, NOW)?;
    while let Some(packet) = next.take_if(|_| sent.outcomes.len() < count) {
        if let Message::Piece(piece) = decode(&packet.message)? {
            sent.pieces.push((piece.start, piece.contents.len()));
        }
        let answer = receiver.hear(&packet, NOW)?.expect("a reply");
        let Message::Reply(reply) = decode(&answer.message)? else { panic!("a reply was sent") };
        sent.outcomes.push(reply.outcome);
        next = sender.hear(&answer, NOW)?;
    }
    Ok(Sent { lost: next, ..sent })
}

/// Lists each part's id and the bytes that have arrived, and checks that the disk has just those.
fn parts(daemon: &Daemon) -> Result<Vec<(ReportId, usize)>> {
    let listed: Vec<_> =
        daemon.courier.parts()?.iter().map(|part| (part.report.id, part.arrived)).collect();
    let stored: Vec<_> = daemon.disk.parts().iter().map(|(id, bytes)| (*id, bytes.len())).collect();
    assert_eq!(listed, stored);
    Ok(listed)
}

#[test]
fn an_urgent_photo_reaches_base_in_three_brief_meetings_and_so_does_the_rest() -> Result<()> {
    let (mut ranger, mut base) = (vehicle(1)?, base(0)?);
    let id = ranger.write(Urgency::Urgent, &photo(50_000), NOW)?;
    for filler in 0..5 {
        ranger.write(Urgency::Routine, &[filler; 300], NOW)?;
    }
    let written = ranger.disk.bodies().clone();

    for _ in 0..2 {
        meet([&mut ranger, &mut base], NOW, 20_000)?;
    }
    assert!(base.disk.bodies().is_empty() && !base.courier.has_receipt(&id)?);
    assert_eq!(parts(&base)?, [(id, 36_000)]);
    let coming = &base.courier.parts()?[0].report;
    assert_eq!((coming.urgency, coming.size), (Urgency::Urgent, 50_000));

    meet([&mut ranger, &mut base], NOW, 20_000)?;
    assert!(*base.disk.bodies() == written && parts(&base)?.is_empty());
    assert!(ranger.courier.held()?.is_empty() && ranger.disk.bodies().is_empty());
    Ok(())
}

#[test]
fn the_longest_report_that_fits_in_a_vehicle_reaches_base_in_one_meeting() -> Result<()> {
    let (mut ranger, mut base) = (vehicle(1)?, base(0)?);
    let id = ranger.write(Urgency::Routine, &photo(1_000_000), NOW)?;
    meet([&mut ranger, &mut base], NOW, UNBROKEN)?;
    assert!(base.disk.bodies()[&id].contents == photo(1_000_000));
    assert!(ranger.courier.has_receipt(&id)? && parts(&base)?.is_empty());
    Ok(())
}

#[test]
fn a_carrier_finishes_the_part_that_the_author_began() -> Result<()> {
    let (mut ranger, mut truck, mut base) = (vehicle(1)?, vehicle(2)?, base(0)?);
    let id = ranger.write(Urgency::Urgent, &photo(9000), NOW)?;
    meet([&mut ranger, &mut truck], NOW, UNBROKEN)?;
    send(&mut ranger, &mut base, 3)?;

    let sent = send(&mut truck, &mut base, UNBROKEN)?;
    assert_eq!(sent.pieces, [(6000, 2000), (8000, 1000)]);
    assert_eq!(sent.outcomes, [Outcome::Partial(8000), Outcome::Delivered]);
    assert_eq!(base.disk.bodies()[&id].contents, photo(9000));

    assert_eq!(send(&mut ranger, &mut base, UNBROKEN)?.outcomes, []);
    assert!(ranger.courier.held()?.is_empty() && ranger.disk.bodies().is_empty());
    Ok(())
}
