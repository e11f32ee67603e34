//! Damages a report's body, on the air and on a disk. Base must never give a receipt for it.

mod common;

use common::{base, earlier_greeting, photo, vehicle, NOW, PUMP, UNBROKEN};
use patrol::{meet, Body, Packet, Result};
use stet_courier::Urgency;

/// Lists every way to cut a body short or flip a bit of a byte, and to lengthen it or lose it.
fn damaged(body: &Body) -> Vec<Option<Body>> {
    let with_contents = |contents| Some(Body { contents, ..*body });
    let mut versions = vec![None, with_contents([&body.contents[..], &[0]].concat())];
    for at in 0..body.contents.len() {
        let mut flipped = body.contents.clone();
        flipped[at] ^= 1;
        versions.extend([with_contents(body.contents[..at].to_vec()), with_contents(flipped)]);
    }
    versions
}

#[test]
fn a_parcel_with_a_damaged_body_is_lost_and_the_whole_one_still_counts() -> Result<()> {
    for mut peer in [base(0)?, vehicle(2)?] {
        let mut ranger = vehicle(1)?;
        let id = ranger.write(Urgency::Urgent, PUMP, NOW)?;
        let other = ranger.write(Urgency::Routine, &[b'x'; PUMP.len()], NOW)?;
        let parcel = ranger.hear(&peer.greet(1, NOW)?, NOW)?.expect("a parcel");

        let mut bodies = damaged(&ranger.disk.bodies()[&id]);
        bodies.push(Some(ranger.disk.bodies()[&other].clone()));
        let before = peer.courier.save()?;
        for body in bodies {
            assert!(peer.hear(&Packet { body, ..parcel.clone() }, NOW)?.is_none());
            assert!(peer.courier.save()? == before && peer.disk.bodies().is_empty());
        }

        assert!(peer.hear(&parcel, NOW)?.is_some());
        assert_eq!(peer.disk.bodies()[&id].contents, PUMP);
    }
    Ok(())
}

#[test]
fn a_body_that_a_carriers_disk_damaged_gets_no_receipt_and_holds_nothing_up() -> Result<()> {
    let mut ranger = vehicle(1)?;
    let id = ranger.write(Urgency::Urgent, PUMP, NOW)?;

    for body in damaged(&ranger.disk.bodies()[&id]) {
        let (mut ranger, mut truck) = (vehicle(1)?, vehicle(2)?);
        let mut base = base(0)?;
        ranger.write(Urgency::Urgent, PUMP, NOW)?;
        let count = truck.write(Urgency::Routine, b"41 oryx", NOW)?;
        meet([&mut ranger, &mut truck], NOW, UNBROKEN)?;
        assert!(truck.courier.holds(&id)?);
        match body {
            Some(body) => truck.disk.store_body(id, body)?,
            None => truck.disk.delete_body(&id)?,
        }

        meet([&mut truck, &mut base], NOW, UNBROKEN)?;
        assert!(!base.courier.has_receipt(&id)? && base.courier.has_receipt(&count)?);

        meet([&mut ranger, &mut base], NOW, UNBROKEN)?;
        meet([&mut truck, &mut base], NOW, UNBROKEN)?;
        assert_eq!(base.disk.bodies()[&id].contents, PUMP);
        assert!(truck.disk.bodies().is_empty());
    }
    Ok(())
}

#[test]
fn a_long_body_gets_a_receipt_if_it_arrives_whole_and_only_then() -> Result<()> {
    // A photo, and the longest report that fits in the vehicle.
    for size in [60_000, 1_000_000] {
        let mut ranger = vehicle(1)?;
        let mut base = base(0)?;
        let photo = photo(size);
        let id = ranger.write(Urgency::Routine, &photo, NOW)?;
        let parcel = ranger.hear(&earlier_greeting(&mut base, 1)?, NOW)?.expect("a parcel");

        let before = base.disk.writes();
        for at in [0, 4096, size - 1] {
            let mut altered = parcel.clone();
            altered.body.as_mut().expect("a body").contents[at] ^= 1;
            assert!(base.hear(&altered, NOW)?.is_none(), "byte {at} wasn't checked");
            assert!(base.disk.writes() == before && !base.courier.has_receipt(&id)?);
        }

        let reply = base.hear(&parcel, NOW)?.expect("a reply");
        assert!(base.courier.has_receipt(&id)? && base.disk.bodies()[&id].contents == photo);
        ranger.hear(&reply, NOW)?;
        assert!(ranger.courier.held()?.is_empty() && ranger.disk.bodies().is_empty());
    }
    Ok(())
}
