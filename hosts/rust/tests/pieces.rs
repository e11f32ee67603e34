//! Sends long reports between daemons, through meetings that break and disks that are damaged.

mod common;

use common::{base, earlier_greeting, photo, send, vehicle, vehicle_with_storage, NOW, UNBROKEN};
use patrol::{meet, Daemon, Result};
use std::time::Duration;
use stet_courier::{decode, Message, Outcome, ReportId, Urgency};

/// Lists each part's id and the bytes that have arrived, and checks that the disk has just those.
fn parts(daemon: &Daemon) -> Result<Vec<(ReportId, usize)>> {
    let listed: Vec<_> =
        daemon.courier.parts()?.iter().map(|part| (part.report.id, part.arrived)).collect();
    let stored: Vec<_> = daemon.disk.parts().iter().map(|(id, bytes)| (*id, bytes.len())).collect();
    assert_eq!(listed, stored);
    Ok(listed)
}

#[test]
fn an_urgent_photo_reaches_base_in_three_brief_meetings_and_so_does_the_rest() -> Result<()> {
    let (mut ranger, mut base) = (vehicle(1)?, base(0)?);
    let id = ranger.write(Urgency::Urgent, &photo(50_000), NOW)?;
    for filler in 0..5 {
        ranger.write(Urgency::Routine, &[filler; 300], NOW)?;
    }
    let written = ranger.disk.bodies().clone();

    for _ in 0..2 {
        meet([&mut ranger, &mut base], NOW, 20_000)?;
    }
    assert!(base.disk.bodies().is_empty() && !base.courier.has_receipt(&id)?);
    assert_eq!(parts(&base)?, [(id, 36_000)]);
    let coming = &base.courier.parts()?[0].report;
    assert_eq!((coming.urgency, coming.size), (Urgency::Urgent, 50_000));

    meet([&mut ranger, &mut base], NOW, 20_000)?;
    assert!(*base.disk.bodies() == written && parts(&base)?.is_empty());
    assert!(ranger.courier.held()?.is_empty() && ranger.disk.bodies().is_empty());
    Ok(())
}

#[test]
fn a_raised_photo_goes_ahead_of_short_routine_reports() -> Result<()> {
    let (mut ranger, mut base) = (vehicle(1)?, base(0)?);
    let id = ranger.write(Urgency::Routine, &photo(10_000), NOW)?;
    for filler in 0..5 {
        ranger.write(Urgency::Routine, &[filler; 300], NOW)?;
    }
    let written = ranger.disk.bodies().clone();
    ranger.raise(&id)?;

    send(&mut ranger, &mut base, 2)?;
    assert!(base.disk.bodies().is_empty());
    assert_eq!(parts(&base)?, [(id, 4000)]);
    let coming = &base.courier.parts()?[0].report;
    assert_eq!((coming.urgency, coming.size), (Urgency::Urgent, 10_000));

    meet([&mut ranger, &mut base], NOW, UNBROKEN)?;
    assert!(*base.disk.bodies() == written && parts(&base)?.is_empty());
    Ok(())
}

#[test]
fn urgent_and_routine_copies_of_the_longest_report_take_turns_at_one_part() -> Result<()> {
    let (mut ranger, mut truck, mut base) = (vehicle(1)?, vehicle(2)?, base(0)?);
    let id = ranger.write(Urgency::Routine, &photo(1_000_000), NOW)?;
    meet([&mut ranger, &mut truck], NOW, UNBROKEN)?;
    ranger.raise(&id)?;

    let mut pieces = send(&mut truck, &mut base, 100)?.pieces;
    pieces.extend(send(&mut ranger, &mut base, 100)?.pieces);
    pieces.extend(send(&mut truck, &mut base, 100)?.pieces);
    assert_eq!(base.courier.parts()?[0].report.urgency, Urgency::Urgent);

    pieces.extend(send(&mut truck, &mut base, UNBROKEN)?.pieces);
    assert!(pieces.into_iter().eq((0..500).map(|piece| (piece * 2000, 2000))));
    assert!(base.disk.bodies()[&id].contents == photo(1_000_000));
    Ok(())
}

#[test]
fn the_longest_report_that_fits_in_a_vehicle_reaches_base_in_one_meeting() -> Result<()> {
    let (mut ranger, mut base) = (vehicle(1)?, base(0)?);
    let id = ranger.write(Urgency::Routine, &photo(1_000_000), NOW)?;
    meet([&mut ranger, &mut base], NOW, UNBROKEN)?;
    assert!(base.disk.bodies()[&id].contents == photo(1_000_000));
    assert!(ranger.courier.has_receipt(&id)? && parts(&base)?.is_empty());
    Ok(())
}

#[test]
fn a_carrier_finishes_the_part_that_the_author_began() -> Result<()> {
    let (mut ranger, mut truck, mut base) = (vehicle(1)?, vehicle(2)?, base(0)?);
    let id = ranger.write(Urgency::Urgent, &photo(9000), NOW)?;
    meet([&mut ranger, &mut truck], NOW, UNBROKEN)?;
    send(&mut ranger, &mut base, 3)?;

    let sent = send(&mut truck, &mut base, UNBROKEN)?;
    assert_eq!(sent.pieces, [(6000, 2000), (8000, 1000)]);
    assert_eq!(sent.outcomes, [Outcome::Partial(8000), Outcome::Delivered]);
    assert_eq!(base.disk.bodies()[&id].contents, photo(9000));

    assert_eq!(send(&mut ranger, &mut base, UNBROKEN)?.outcomes, []);
    assert!(ranger.courier.held()?.is_empty() && ranger.disk.bodies().is_empty());
    Ok(())
}

#[test]
fn a_report_that_arrives_whole_takes_the_place_of_its_part_on_the_disk() -> Result<()> {
    for (mut peer, outcome) in [(base(0)?, Outcome::Delivered), (vehicle(2)?, Outcome::Carried)] {
        let mut ranger = vehicle(1)?;
        let id = ranger.write(Urgency::Urgent, &photo(10_000), NOW)?;
        send(&mut ranger, &mut peer, 2)?;
        assert_eq!(parts(&peer)?, [(id, 4000)]);

        let parcel = ranger.hear(&earlier_greeting(&mut peer, 1)?, NOW)?.expect("a parcel");
        assert!(matches!(decode(&parcel.message)?, Message::Parcel(_)));
        let answer = peer.hear(&parcel, NOW)?.expect("a reply");
        assert!(
            matches!(decode(&answer.message)?, Message::Reply(reply) if reply.outcome == outcome)
        );
        assert!(peer.disk.bodies()[&id].contents == photo(10_000) && parts(&peer)?.is_empty());
    }
    Ok(())
}

/// Checks that each vehicle has a good copy, half of the allowance and no part.
fn assert_shared(pair: [&Daemon; 2], id: ReportId, size: usize) -> Result<()> {
    for daemon in pair {
        assert!(daemon.disk.bodies()[&id].contents == photo(size) && parts(daemon)?.is_empty());
        assert_eq!(daemon.courier.held()?[0].allowance, 3);
    }
    Ok(())
}

#[test]
fn after_any_break_and_a_restart_just_the_missing_pieces_are_sent() -> Result<()> {
    for confirmed in 0..5 {
        for is_only_the_reply_lost in [false, true] {
            let (mut ranger, mut truck) = (vehicle(1)?, vehicle(2)?);
            let id = ranger.write(Urgency::Urgent, &photo(10_000), NOW)?;
            let lost = send(&mut ranger, &mut truck, confirmed)?.lost.expect("a piece");
            if is_only_the_reply_lost {
                truck.hear(&lost, NOW)?;
            }

            let mut ranger = Daemon::restart(ranger.disk)?;
            let mut truck = Daemon::restart(truck.disk)?;
            let arrived = confirmed + usize::from(is_only_the_reply_lost);
            let missing: Vec<_> = (arrived..5).map(|piece| (piece * 2000, 2000)).collect();
            assert_eq!(send(&mut ranger, &mut truck, UNBROKEN)?.pieces, missing);
            assert_shared([&ranger, &truck], id, 10_000)?;
        }
    }
    Ok(())
}

/// Lists the numbers of the reports that a new meeting would offer, in order.
fn offered(sender: &mut Daemon, receiver: &mut Daemon) -> Result<Vec<usize>> {
    send(sender, receiver, 0)?;
    let offers = sender.courier.offers(receiver.courier.id()?)?;
    Ok(offers.iter().map(|offer| offer.report.id.number).collect())
}

#[test]
fn long_reports_are_offered_by_what_each_base_still_lacks() -> Result<()> {
    let (mut ranger, mut east, mut west) = (vehicle(1)?, base(0)?, base(9)?);
    ranger.write(Urgency::Routine, &photo(8000), NOW)?;
    send(&mut ranger, &mut east, 3)?;
    for size in [6000, 2001, 2000] {
        ranger.write(Urgency::Routine, &photo(size), NOW)?;
    }
    ranger.write(Urgency::Urgent, &photo(20_000), NOW)?;

    assert_eq!(offered(&mut ranger, &mut east)?, [5, 4, 1, 3, 2]);
    assert_eq!(offered(&mut ranger, &mut west)?, [5, 4, 3, 2, 1]);
    Ok(())
}

/// Starts a vehicle that writes one report, and gets `count` parcels or pieces of it to a station.
fn author_for(
    station: &mut Daemon,
    id: u32,
    urgency: Urgency,
    size: usize,
    count: usize,
) -> Result<(Daemon, ReportId)> {
    let mut author = vehicle(id)?;
    let report = author.write(urgency, &photo(size), NOW + Duration::from_secs(id.into()))?;
    send(&mut author, station, count)?;
    Ok((author, report))
}

#[test]
fn parts_take_their_full_size_and_give_way_before_the_copies_of_their_urgency() -> Result<()> {
    let mut truck = vehicle_with_storage(2, 20_000)?;
    let (_, count) = author_for(&mut truck, 3, Urgency::Routine, 1000, 1)?;
    let (mut counter, _) = author_for(&mut truck, 4, Urgency::Routine, 8000, 1)?;
    let (mut mender, fence) = author_for(&mut truck, 5, Urgency::Urgent, 9000, 1)?;
    let (mut latecomer, _) = author_for(&mut truck, 6, Urgency::Routine, 3000, 0)?;
    assert_eq!(offered(&mut latecomer, &mut truck)?, []);
    assert_eq!(offered(&mut counter, &mut truck)?, [1]);
    assert_eq!(offered(&mut mender, &mut truck)?, [1]);

    let (mut ranger, pump) = author_for(&mut truck, 7, Urgency::Urgent, 3000, 1)?;
    assert_eq!(parts(&truck)?, [(fence, 2000), (pump, 2000)]);
    send(&mut ranger, &mut truck, UNBROKEN)?;
    assert_eq!(truck.disk.bodies().keys().collect::<Vec<_>>(), [&count, &pump]);

    let own = truck.write(Urgency::Routine, &photo(10_000), NOW)?;
    assert_eq!(truck.disk.bodies().keys().collect::<Vec<_>>(), [&own, &pump]);
    assert_eq!(parts(&truck)?, []);
    Ok(())
}

#[test]
fn a_damaged_piece_is_lost_and_a_damaged_part_starts_again() -> Result<()> {
    for is_deleted in [false, true] {
        for (mut peer, is_base) in [(base(0)?, true), (vehicle(2)?, false)] {
            let (mut ranger, id) = author_for(&mut peer, 1, Urgency::Urgent, 10_000, 0)?;
            let second = send(&mut ranger, &mut peer, 1)?.lost.expect("a piece");
            let reply = peer.hear(&second, NOW)?.expect("a reply");
            let mut third = ranger.hear(&reply, NOW)?.expect("a piece");
            third.message[1000] ^= 1;
            assert!(peer.hear(&third, NOW)?.is_none());
            peer.hear(&second, NOW)?;
            assert_eq!(parts(&peer)?, [(id, 4000)]);

            if is_deleted {
                peer.disk.delete_part(&id)?;
            } else {
                let mut altered = photo(4000);
                altered[17] ^= 1;
                peer.disk.store_piece(id, 0, &altered)?;
            }

            let sent = send(&mut ranger, &mut peer, if is_deleted { 1 } else { 3 })?;
            assert_eq!(sent.outcomes.last(), Some(&Outcome::Partial(0)));
            assert!(parts(&peer)?.is_empty() && peer.disk.bodies().is_empty());
            assert!(!peer.courier.has_receipt(&id)? && ranger.courier.held()?[0].allowance == 7);

            meet([&mut ranger, &mut peer], NOW, UNBROKEN)?;
            if is_base {
                assert_eq!(peer.disk.bodies()[&id].contents, photo(10_000));
            } else {
                assert_shared([&ranger, &peer], id, 10_000)?;
            }
        }
    }
    Ok(())
}

#[test]
fn no_more_pieces_go_once_the_senders_disk_damages_the_body() -> Result<()> {
    let (mut ranger, mut base) = (vehicle(1)?, base(0)?);
    let id = ranger.write(Urgency::Urgent, &photo(10_000), NOW)?;
    let count = ranger.write(Urgency::Routine, b"41 oryx", NOW)?;
    let second = send(&mut ranger, &mut base, 1)?.lost.expect("a piece");
    let mut body = ranger.disk.bodies()[&id].clone();
    body.contents[0] ^= 1;
    ranger.disk.store_body(id, body)?;

    let next = ranger.hear(&base.hear(&second, NOW)?.expect("a reply"), NOW)?.expect("a parcel");
    base.hear(&next, NOW)?;
    assert!(base.courier.has_receipt(&count)?);
    assert_eq!(send(&mut ranger, &mut base, UNBROKEN)?.pieces, []);
    Ok(())
}

#[test]
fn a_receipt_clears_a_part_from_a_vehicle_and_from_another_base() -> Result<()> {
    let (mut ranger, mut others) = (vehicle(1)?, [vehicle(2)?, base(9)?]);
    let id = ranger.write(Urgency::Urgent, &photo(10_000), NOW)?;
    let mut first_pieces = Vec::new();
    for other in &mut others {
        let piece = send(&mut ranger, other, 0)?.lost.expect("a piece");
        other.hear(&piece, NOW)?;
        assert_eq!(parts(other)?, [(id, 2000)]);
        first_pieces.push(piece);
    }

    meet([&mut ranger, &mut base(0)?], NOW, UNBROKEN)?;
    for (other, piece) in others.iter_mut().zip(&first_pieces) {
        meet([&mut ranger, other], NOW, UNBROKEN)?;
        assert_eq!(parts(other)?, []);
        other.hear(piece, NOW)?;
        assert_eq!(parts(other)?, []);
    }
    assert_eq!(others[0].courier.encounter(1, NOW)?.room.routine, 1_000_000);
    Ok(())
}

#[test]
fn two_vehicles_send_photos_to_each_other_at_once_through_brief_meetings() -> Result<()> {
    for airtime in (2500..14_000).step_by(53) {
        let (mut first, mut second) = (vehicle(1)?, vehicle(2)?);
        first.write(Urgency::Urgent, &photo(5000), NOW)?;
        second.write(Urgency::Urgent, &[b'x'; 6001], NOW)?;
        let mut written = first.disk.bodies().clone();
        written.extend(second.disk.bodies().clone());

        // Each meeting has time for at least one of the seven pieces.
        for _ in 0..7 {
            meet([&mut first, &mut second], NOW, airtime)?;
        }
        for daemon in [&first, &second] {
            assert!(*daemon.disk.bodies() == written, "with {airtime} bytes");
            assert!(daemon.courier.held()?.iter().all(|held| held.allowance == 3));
        }
    }
    Ok(())
}
