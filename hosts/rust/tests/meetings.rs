//! Runs whole meetings between daemons.

mod common;

use common::{after_each_failed_write, base, vehicle, vehicle_with_storage, NOW, PUMP, UNBROKEN};
use patrol::{meet, Daemon, Packet, Result};
use stet_courier::{ReportId, Urgency};

/// Counts the copies that two vehicles hold, and the further ones that they may make.
fn possible_copies(pair: [&Daemon; 2]) -> Result<u16> {
    let held = [pair[0].courier.held()?, pair[1].courier.held()?].concat();
    Ok(held.iter().map(|copy| 1 + copy.allowance).sum())
}

#[test]
fn a_report_is_carried_to_base_and_its_receipt_comes_back() -> Result<()> {
    let (mut ranger, mut truck) = (vehicle(1)?, vehicle(2)?);
    let mut base = base(0)?;
    let id = ranger.write(Urgency::Urgent, PUMP, NOW)?;

    meet([&mut ranger, &mut truck], NOW, UNBROKEN)?;
    meet([&mut truck, &mut base], NOW, UNBROKEN)?;
    let base = Daemon::restart(base.disk)?;
    assert_eq!(base.disk.bodies()[&id].contents, PUMP);
    assert!(truck.disk.bodies().is_empty() && ranger.disk.bodies().contains_key(&id));

    meet([&mut ranger, &mut truck], NOW, UNBROKEN)?;
    assert!(ranger.disk.bodies().is_empty() && ranger.courier.has_receipt(&id)?);
    Ok(())
}

#[test]
fn a_meeting_cut_at_any_byte_and_then_a_restart_neither_makes_nor_loses_allowance() -> Result<()> {
    let start = || -> Result<(Daemon, Daemon)> {
        let (mut first, mut second) = (vehicle(1)?, vehicle(2)?);
        first.write(Urgency::Urgent, b"Fence down", NOW)?;
        second.write(Urgency::Routine, b"41 oryx", NOW)?;
        Ok((first, second))
    };
    let (mut first, mut second) = start()?;
    let whole = meet([&mut first, &mut second], NOW, UNBROKEN)?;

    for airtime in 0..=whole {
        let (mut first, mut second) = start()?;
        meet([&mut first, &mut second], NOW, airtime)?;
        let mut first = Daemon::restart(first.disk)?;
        let mut second = Daemon::restart(second.disk)?;
        assert!(possible_copies([&first, &second])? <= 8 + 4);

        meet([&mut first, &mut second], NOW, UNBROKEN)?;
        assert_eq!(possible_copies([&first, &second])?, 8 + 4);
        assert_eq!(first.disk.bodies().len(), 2);
        assert_eq!(first.disk.bodies(), second.disk.bodies());
    }
    Ok(())
}

#[test]
fn a_lost_parcel_is_sent_again_only_once_its_receiver_has_greeted_again() -> Result<()> {
    let (mut ranger, mut base) = (vehicle(1)?, base(0)?);
    let id = ranger.write(Urgency::Urgent, &[1; 300], NOW)?;
    let (to_base, to_ranger) = (ranger.greet(0, NOW)?, base.greet(1, NOW)?);
    assert!(base.hear(&to_base, NOW)?.is_none());
    let _lost = ranger.hear(&to_ranger, NOW)?.expect("a parcel");

    assert!(base.hear(&ranger.greet(0, NOW)?, NOW)?.is_none());
    assert!(base.disk.bodies().is_empty());

    let parcel = ranger.hear(&base.greet(1, NOW)?, NOW)?.expect("a parcel");
    base.hear(&parcel, NOW)?;
    assert_eq!(base.disk.bodies()[&id].contents, [1; 300]);
    Ok(())
}

#[test]
fn room_that_a_peers_receipt_frees_is_used_only_at_the_next_meeting() -> Result<()> {
    let (mut ranger, mut truck) = (vehicle(1)?, vehicle_with_storage(2, 1000)?);
    let delivered = ranger.write(Urgency::Urgent, &[1; 1000], NOW)?;
    meet([&mut ranger, &mut truck], NOW, UNBROKEN)?;
    meet([&mut ranger, &mut base(0)?], NOW, UNBROKEN)?;
    let new = ranger.write(Urgency::Urgent, &[2; 300], NOW)?;
    assert!(truck.disk.bodies().keys().eq([&delivered]));

    meet([&mut ranger, &mut truck], NOW, UNBROKEN)?;
    assert!(truck.courier.held()?.is_empty() && truck.disk.bodies().is_empty());
    meet([&mut ranger, &mut truck], NOW, UNBROKEN)?;
    assert!(truck.disk.bodies().keys().eq([&new]));
    Ok(())
}

#[test]
fn a_restart_deletes_a_body_whose_state_was_never_saved() -> Result<()> {
    let start = || -> Result<Daemon> {
        let mut ranger = vehicle(1)?;
        ranger.write(Urgency::Routine, b"41 oryx", NOW)?;
        Ok(ranger)
    };
    let before = start()?.disk;
    let mut failed =
        after_each_failed_write(start, |ranger| ranger.write(Urgency::Routine, b"3 zebra", NOW))?;
    failed.retain(|ranger| ranger.disk.state() == before.state());
    assert!(failed.iter().any(|ranger| ranger.disk.bodies().len() == 2));

    for ranger in failed {
        assert_eq!(Daemon::restart(ranger.disk)?.disk.bodies(), before.bodies());
    }
    Ok(())
}

#[test]
fn a_base_that_failed_to_store_a_body_gives_no_receipt_until_it_has() -> Result<()> {
    let start = || -> Result<(Daemon, Daemon, Packet)> {
        let (mut ranger, mut base) = (vehicle(1)?, base(0)?);
        ranger.write(Urgency::Routine, b"41 oryx", NOW)?;
        let parcel = ranger.hear(&base.greet(1, NOW)?, NOW)?.expect("a parcel");
        Ok((ranger, base, parcel))
    };
    let (id, (.., parcel)) = (ReportId { author: 1, number: 1 }, start()?);

    for mut base in after_each_failed_write(|| Ok(start()?.1), |base| base.hear(&parcel, NOW))? {
        let (mut ranger, ..) = start()?;
        let reply = base.hear(&parcel, NOW)?.expect("a reply");
        ranger.hear(&reply, NOW)?;
        assert!(ranger.courier.has_receipt(&id)?);
        assert_eq!(base.disk.bodies()[&id].contents, b"41 oryx");
    }
    Ok(())
}

#[test]
fn a_damaged_packet_is_ignored() -> Result<()> {
    let mut packet = vehicle(1)?.greet(2, NOW)?;
    packet.message[5] ^= 1;
    assert!(vehicle(2)?.hear(&packet, NOW)?.is_none());
    Ok(())
}
