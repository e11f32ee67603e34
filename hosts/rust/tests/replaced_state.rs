//! Replaces the state on a disk with a backup or a new station's, and restarts the daemon.

mod common;

use common::{after_each_failed_write, base, photo, refusal, send, vehicle, NOW, PUMP, UNBROKEN};
use patrol::{meet, Daemon, Result, UnknownBodies};
use stet_courier::{Courier, ReportId, Urgency};

/// Returns a ranger who has delivered one report, the base, and the report's id.
fn after_one_delivery() -> Result<(Daemon, Daemon, ReportId)> {
    let (mut ranger, mut base) = (vehicle(1)?, base(0)?);
    let count = ranger.write(Urgency::Routine, b"41 oryx", NOW)?;
    meet([&mut ranger, &mut base], NOW, UNBROKEN)?;
    Ok((ranger, base, count))
}

#[test]
fn a_base_with_a_replaced_state_starts_only_once_its_reports_are_moved_away() -> Result<()> {
    let (mut ranger, mut base, count) = after_one_delivery()?;
    let backup = base.disk.state().to_vec();
    let pump = ranger.write(Urgency::Urgent, PUMP, NOW)?;
    meet([&mut ranger, &mut base], NOW, UNBROKEN)?;

    let mut disk = base.disk;
    disk.store_state(backup)?;
    assert_eq!(refusal(&disk), [pump]);
    disk.store_state(Courier::base(100)?.save()?)?;
    assert_eq!(refusal(&disk), [count, pump]);

    disk.delete_body(&count)?;
    assert_eq!(refusal(&disk), [pump]);
    disk.delete_body(&pump)?;
    meet([&mut ranger, &mut Daemon::restart(disk)?], NOW, UNBROKEN)?;
    Ok(())
}

#[test]
fn a_base_with_a_replaced_state_and_only_a_part_starts_and_deletes_the_part() -> Result<()> {
    let (mut ranger, mut base) = (vehicle(1)?, base(0)?);
    let id = ranger.write(Urgency::Urgent, &photo(10_000), NOW)?;
    send(&mut ranger, &mut base, 2)?;
    assert!(base.disk.parts()[&id].len() == 4000 && base.disk.bodies().is_empty());

    base.disk.store_state(Courier::base(100)?.save()?)?;
    let mut base = Daemon::restart(base.disk)?;
    assert!(base.disk.parts().is_empty());
    assert_eq!(send(&mut ranger, &mut base, 1)?.pieces, [(0, 2000)]);
    Ok(())
}

#[test]
fn a_vehicle_with_a_replaced_state_keeps_the_report_that_it_never_sent() -> Result<()> {
    let (mut ranger, ..) = after_one_delivery()?;
    let backup = ranger.disk.state().to_vec();
    let pump = ranger.write(Urgency::Urgent, PUMP, NOW)?;

    for state in [backup, vehicle(11)?.courier.save()?] {
        ranger.disk.store_state(state)?;
        assert_eq!(refusal(&ranger.disk), [pump]);
    }
    Ok(())
}

#[test]
fn a_vehicle_that_crashes_at_any_point_in_writing_a_report_starts_and_clears_up() -> Result<()> {
    let write = |ranger: &mut Daemon| ranger.write(Urgency::Urgent, PUMP, NOW);
    for ranger in after_each_failed_write(|| Ok(after_one_delivery()?.0), write)? {
        let Daemon { courier, disk, .. } = Daemon::restart(ranger.disk)?;
        assert!(disk.bodies().keys().eq(courier.held()?.iter().map(|held| &held.report.id)));
    }
    Ok(())
}

#[test]
fn the_refusal_says_which_bodies_to_move() {
    let ids = vec![ReportId { author: 1, number: 2 }, ReportId { author: 3, number: 1 }];
    assert_eq!(
        UnknownBodies { ids }.to_string(),
        "the state doesn't account for these bodies, so move them off the disk:\n\
         vehicle 1's report 2\n\
         vehicle 3's report 1"
    );
}
