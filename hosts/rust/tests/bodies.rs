//! Damages a report's body, on the air and on a disk. Base must never give a receipt for it.

use patrol::{meet, Body, Daemon, Packet, Result};
use std::time::{SystemTime, UNIX_EPOCH};
use stet_courier::{Courier, Settings, Urgency};

const NOW: SystemTime = UNIX_EPOCH;
const UNBROKEN: usize = usize::MAX;
const PUMP: &[u8] = b"The pump at Okondeka is broken";

fn vehicle(id: u32) -> Result<Daemon> {
    Daemon::new(Courier::vehicle(id, &Settings::with_defaults(100))?)
}

/// Lists every way to cut a body short or flip a bit of a byte, and to lengthen it or lose it.
fn damaged(body: &Body) -> Vec<Option<Body>> {
    let with_contents = |contents| Some(Body { contents, ..*body });
    let mut versions = vec![None, with_contents([&body.contents[..], &[0]].concat())];
    for at in 0..body.contents.len() {
        let mut flipped = body.contents.clone();
        flipped[at] ^= 1;
        versions.extend([with_contents(body.contents[..at].to_vec()), with_contents(flipped)]);
    }
    versions
}

#[test]
fn a_parcel_with_a_damaged_body_is_lost_and_the_whole_one_still_counts() -> Result<()> {
    for mut peer in [Daemon::new(Courier::base(0)?)?, vehicle(2)?] {
        let mut ranger = vehicle(1)?;
        let id = ranger.write(Urgency::Urgent, PUMP, NOW)?;
        let other = ranger.write(Urgency::Routine, &[b'x'; PUMP.len()], NOW)?;
        let parcel = ranger.hear(&peer.greet(1, NOW)?, NOW)?.expect("a parcel");

        let mut bodies = damaged(&ranger.disk.bodies()[&id]);
        bodies.push(Some(ranger.disk.bodies()[&other].clone()));
        let before = peer.courier.save()?;
        for body in bodies {
            assert!(peer.hear(&Packet { body, ..parcel.clone() }, NOW)?.is_none());
            assert!(peer.courier.save()? == before && peer.disk.bodies().is_empty());
        }

        assert!(peer.hear(&parcel, NOW)?.is_some());
        assert_eq!(peer.disk.bodies()[&id].contents, PUMP);
    }
    Ok(())
}

#[test]
fn a_body_that_a_carriers_disk_damaged_gets_no_receipt_and_holds_nothing_up() -> Result<()> {
    let mut ranger = vehicle(1)?;
    let id = ranger.write(Urgency::Urgent, PUMP, NOW)?;

    for body in damaged(&ranger.disk.bodies()[&id]) {
        let (mut ranger, mut truck) = (vehicle(1)?, vehicle(2)?);
        let mut base = Daemon::new(Courier::base(0)?)?;
        ranger.write(Urgency::Urgent, PUMP, NOW)?;
        let count = truck.write(Urgency::Routine, b"41 oryx", NOW)?;
        meet([&mut ranger, &mut truck], NOW, UNBROKEN)?;
        assert!(truck.courier.holds(&id)?);
        match body {
            Some(body) => truck.disk.store_body(id, body)?,
            None => truck.disk.delete_body(&id)?,
        }

        meet([&mut truck, &mut base], NOW, UNBROKEN)?;
        assert!(!base.courier.has_receipt(&id)? && base.courier.has_receipt(&count)?);

        meet([&mut ranger, &mut base], NOW, UNBROKEN)?;
        meet([&mut truck, &mut base], NOW, UNBROKEN)?;
        assert_eq!(base.disk.bodies()[&id].contents, PUMP);
        assert!(truck.disk.bodies().is_empty());
    }
    Ok(())
}
