//! Takes a backlog far larger than any patrol's through every call.

use patrol::Result;
use std::time::{Instant, UNIX_EPOCH};
use stet_courier::{decode, encode, Courier, Message, ReportId, Settings, Urgency};

const REPORTS: usize = 10_000;

/// Swaps summaries, and hands over all that's on offer. Returns the size of the receiver's summary.
fn hand_over(sender: &mut Courier, receiver: &mut Courier) -> Result<usize> {
    receiver.hear_summary(&sender.encounter(receiver.id()?, UNIX_EPOCH)?, UNIX_EPOCH)?;
    let sent = encode(&Message::Summary(receiver.encounter(sender.id()?, UNIX_EPOCH)?))?;
    let Message::Summary(summary) = decode(&sent)? else { panic!("a summary was sent") };
    sender.hear_summary(&summary, UNIX_EPOCH)?;

    for offer in sender.offers(summary.from)? {
        let parcel = sender.start_transfer(summary.from, &offer.report.id)?;
        sender.finish_transfer(&receiver.receive(&parcel)?.reply)?;
    }
    Ok(sent.len())
}

fn vehicle_full_of(id: u32, urgency: Urgency) -> Result<Courier> {
    let mut vehicle = Courier::vehicle(id, &Settings::with_defaults(REPORTS))?;
    for _ in 0..REPORTS {
        vehicle.write(urgency, 1, UNIX_EPOCH)?;
    }
    Ok(vehicle)
}

#[test]
fn a_huge_backlog_is_carried_displaced_delivered_and_cleared() -> Result<()> {
    let started = Instant::now();
    let mut counter = vehicle_full_of(1, Urgency::Routine)?;
    let mut mender = vehicle_full_of(2, Urgency::Urgent)?;
    let mut truck = Courier::vehicle(3, &Settings::with_defaults(REPORTS))?;
    let mut base = Courier::base(0)?;

    hand_over(&mut counter, &mut truck)?;
    hand_over(&mut mender, &mut truck)?;
    let mut truck = Courier::restore(&truck.save()?)?;
    assert_eq!(truck.held()?.iter().filter(|held| held.report.id.author == 2).count(), REPORTS);

    hand_over(&mut truck, &mut base)?;
    let summary_size = hand_over(&mut mender, &mut truck)?;
    assert!(mender.held()?.is_empty() && truck.held()?.is_empty());
    assert!(summary_size < 200, "the receipts took {summary_size} bytes");

    println!("took {:?}", started.elapsed());
    Ok(())
}

#[test]
fn a_huge_backlog_is_delivered_and_cleared_with_a_gap_at_every_other_report() -> Result<()> {
    let started = Instant::now();
    let settings = Settings::with_defaults(REPORTS);
    let (mut ranger, mut base) = (Courier::vehicle(1, &settings)?, Courier::base(0)?);
    for urgency in [Urgency::Routine, Urgency::Urgent].into_iter().cycle().take(REPORTS) {
        ranger.write(urgency, 1, UNIX_EPOCH)?;
    }

    ranger.hear_summary(&base.encounter(1, UNIX_EPOCH)?, UNIX_EPOCH)?;
    for offer in &ranger.offers(0)?[..REPORTS / 2] {
        let parcel = ranger.start_transfer(0, &offer.report.id)?;
        ranger.finish_transfer(&base.receive(&parcel)?.reply)?;
    }
    let mut base = Courier::restore(&base.save()?)?;
    let mut truck = Courier::vehicle(2, &settings)?;
    hand_over(&mut truck, &mut base)?;
    for number in 1..=REPORTS {
        assert_eq!(truck.has_receipt(&ReportId { author: 1, number })?, number % 2 == 0);
    }

    hand_over(&mut ranger, &mut base)?;
    hand_over(&mut truck, &mut base)?;
    let summary_size = hand_over(&mut base, &mut truck)?;
    assert!(ranger.held()?.is_empty());
    assert!(summary_size < 200, "the receipts took {summary_size} bytes");

    println!("took {:?}", started.elapsed());
    Ok(())
}

#[test]
fn a_huge_backlog_is_raised_and_displaces_a_routine_one() -> Result<()> {
    let started = Instant::now();
    let mut counter = vehicle_full_of(1, Urgency::Routine)?;
    let mut ranger = vehicle_full_of(2, Urgency::Routine)?;
    let mut truck = Courier::vehicle(3, &Settings::with_defaults(REPORTS))?;
    hand_over(&mut counter, &mut truck)?;
    for number in 1..=REPORTS {
        ranger.raise(&ReportId { author: 2, number })?;
    }

    hand_over(&mut Courier::restore(&ranger.save()?)?, &mut truck)?;
    assert_eq!(truck.held()?.iter().filter(|held| held.report.id.author == 2).count(), REPORTS);

    println!("took {:?}", started.elapsed());
    Ok(())
}
