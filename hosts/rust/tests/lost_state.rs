//! Wipes a ranger's vehicle, and starts it again under its old id.

use patrol::{meet, Daemon, Result};
use std::time::{SystemTime, UNIX_EPOCH};
use stet_courier::{stet, Courier, Problem, Settings, Urgency};

const NOW: SystemTime = UNIX_EPOCH;
const UNBROKEN: usize = usize::MAX;
const PUMP: &[u8] = b"The pump at Okondeka is broken";

fn vehicle(id: u32) -> Result<Daemon> {
    Daemon::new(Courier::vehicle(id, &Settings::with_defaults(1000))?)
}

fn is_id_reused<T>(result: Result<T>) -> bool {
    result.is_err_and(|error| {
        matches!(error.downcast_ref(), Some(stet::Error::Failed(Problem::IdReused)))
    })
}

#[test]
fn a_vehicle_that_was_told_its_id_is_reused_lets_no_old_receipt_clear_a_report() -> Result<()> {
    let (mut ranger, mut base) = (vehicle(1)?, Daemon::new(Courier::base(0)?)?);
    ranger.write(Urgency::Routine, b"41 oryx", NOW)?;
    meet([&mut ranger, &mut base], NOW, UNBROKEN)?;

    let mut wiped = vehicle(1)?;
    let id = wiped.write(Urgency::Urgent, PUMP, NOW)?;
    assert!(is_id_reused(meet([&mut wiped, &mut base], NOW, UNBROKEN)));

    let _ = meet([&mut wiped, &mut vehicle(2)?], NOW, UNBROKEN);
    let _ = meet([&mut wiped, &mut base], NOW, UNBROKEN);
    assert!(wiped.disk.bodies().contains_key(&id), "the report is gone, and base never had it");
    Ok(())
}
