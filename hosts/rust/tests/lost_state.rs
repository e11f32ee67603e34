//! Wipes a ranger's vehicle, and starts it again under its old id, or gives two vehicles one id.

mod common;

use common::{base, fail_writes, vehicle, NOW, PUMP, UNBROKEN};
use patrol::disk::Progress;
use patrol::{meet, Daemon, Packet, Result};
use stet_courier::{encode, stet, Message, Problem, ReportId, Summary, Urgency};

fn is_id_reused<T>(result: Result<T>) -> bool {
    result.is_err_and(|error| {
        matches!(error.downcast_ref(), Some(stet::Error::Failed(Problem::IdReused)))
    })
}

#[test]
fn a_vehicle_that_was_told_its_id_is_reused_lets_no_old_receipt_clear_a_report() -> Result<()> {
    let (mut ranger, mut base) = (vehicle(1)?, base(0)?);
    ranger.write(Urgency::Routine, b"41 oryx", NOW)?;
    meet([&mut ranger, &mut base], NOW, UNBROKEN)?;

    let mut wiped = vehicle(1)?;
    let id = wiped.write(Urgency::Urgent, PUMP, NOW)?;
    assert!(is_id_reused(meet([&mut wiped, &mut base], NOW, UNBROKEN)));

    let _ = meet([&mut wiped, &mut vehicle(2)?], NOW, UNBROKEN);
    let _ = meet([&mut wiped, &mut base], NOW, UNBROKEN);
    assert!(wiped.disk.bodies().contains_key(&id), "the report is gone, and base never had it");
    Ok(())
}

#[test]
fn two_vehicles_with_one_id_both_stop_once_they_have_greeted_each_other() -> Result<()> {
    let (mut first, mut second) = (vehicle(1)?, vehicle(1)?);
    let id = first.write(Urgency::Urgent, PUMP, NOW)?;
    second.write(Urgency::Routine, b"41 oryx", NOW)?;
    assert!(is_id_reused(meet([&mut first, &mut second], NOW, UNBROKEN)));

    for (mut twin, contents) in [(first, PUMP), (second, b"41 oryx")] {
        assert_has_stopped(&mut Daemon::restart(twin.disk.clone())?)?;
        assert_has_stopped(&mut twin)?;
        assert_eq!(twin.disk.bodies()[&id].contents, contents);
    }
    Ok(())
}

#[test]
fn a_disk_that_was_marked_stays_marked_under_a_new_id() -> Result<()> {
    let mut twin = vehicle(1)?;
    assert!(is_id_reused(twin.greet(1, NOW)));

    twin.disk.store_state(vehicle(11)?.courier.save()?)?;
    let mut renamed = Daemon::restart(twin.disk)?;
    assert!(is_id_reused(renamed.greet(2, NOW)));
    assert!(is_id_reused(renamed.write(Urgency::Urgent, PUMP, NOW)));
    Ok(())
}

#[test]
fn a_daemon_that_has_stopped_still_lists_its_damaged_reports() -> Result<()> {
    let mut wiped = vehicle(1)?;
    let id = wiped.write(Urgency::Urgent, PUMP, NOW)?;
    wiped.disk.delete_body(&id)?;
    assert!(is_id_reused(wiped.hear(&warnings()?[0], NOW)));
    assert_eq!(wiped.damaged_reports()?.iter().map(|report| report.id).collect::<Vec<_>>(), [id]);
    Ok(())
}

/// Returns a summary, a parcel and a reply, each of which shows vehicle 1 that it has lost its state.
fn warnings() -> Result<[Packet; 3]> {
    let (mut ranger, mut truck) = (vehicle(1)?, vehicle(2)?);
    ranger.write(Urgency::Urgent, b"Fence down", NOW)?;
    truck.write(Urgency::Urgent, b"Snare found", NOW)?;
    let sent = ranger.hear(&truck.greet(1, NOW)?, NOW)?.expect("a parcel");
    let reply = truck.hear(&sent, NOW)?.expect("a reply");
    let parcel = truck.hear(&ranger.greet(2, NOW)?, NOW)?.expect("a parcel");
    Ok([truck.greet(1, NOW)?, parcel, reply])
}

fn summary_from_twin() -> Result<Packet> {
    let summary = Summary { from: 1, ..vehicle(2)?.courier.encounter(1, NOW)? };
    Ok(Packet { message: encode(&Message::Summary(summary))?, body: None })
}

/// Tries each step that a daemon has, with a peer that knows nothing against it.
fn assert_has_stopped(daemon: &mut Daemon) -> Result<()> {
    let (state, bodies) = (daemon.disk.state().to_vec(), daemon.disk.bodies().clone());
    assert!(is_id_reused(daemon.greet(3, NOW)));
    assert!(is_id_reused(daemon.hear(&vehicle(3)?.greet(1, NOW)?, NOW)));
    assert!(is_id_reused(daemon.end_meeting(3)));
    assert!(is_id_reused(daemon.write(Urgency::Routine, b"3 zebra", NOW)));
    assert!(is_id_reused(daemon.raise(&ReportId { author: 1, number: 1 })));
    assert!(daemon.disk.state() == state && *daemon.disk.bodies() == bodies);
    Ok(())
}

#[test]
fn after_any_warning_a_daemon_sends_and_deletes_nothing_even_once_it_restarts() -> Result<()> {
    let warned_steps: [fn(&mut Daemon) -> Result<()>; 5] = [
        |daemon| daemon.hear(&warnings()?[0], NOW).map(drop),
        |daemon| daemon.hear(&warnings()?[1], NOW).map(drop),
        |daemon| daemon.hear(&warnings()?[2], NOW).map(drop),
        |daemon| daemon.hear(&summary_from_twin()?, NOW).map(drop),
        |daemon| daemon.greet(1, NOW).map(drop),
    ];
    for step in warned_steps {
        for failures in [0, 1] {
            let mut wiped = vehicle(1)?;
            wiped.write(Urgency::Urgent, PUMP, NOW)?;
            fail_writes(&mut wiped.disk, 0, failures, Progress::Nothing);

            assert!(is_id_reused(step(&mut wiped)));
            if failures > 0 {
                assert_has_stopped(&mut wiped)?;
            }
            assert_has_stopped(&mut Daemon::restart(wiped.disk.clone())?)?;
            assert_has_stopped(&mut wiped)?;
        }
    }
    Ok(())
}
