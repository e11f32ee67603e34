//! Cuts off a short report's transfer, and checks when its next turn comes.

mod common;

use common::{base, hour, vehicle};
use patrol::{meet, Daemon, Result};
use stet_courier::{Courier, Urgency};

/// Lists the number and allowance of each report that a new summary would have offered, in order.
/// It works on copies, so neither daemon changes.
fn offered(ranger: &Daemon, peer: &Daemon) -> Result<Vec<(usize, u16)>> {
    let mut ranger = Courier::restore(&ranger.courier.save()?)?;
    let summary = Courier::restore(&peer.courier.save()?)?.encounter(1, hour(2))?;
    ranger.hear_summary(&summary, hour(2))?;

    let held = ranger.held()?;
    let numbers = ranger.offers(summary.from)?.into_iter().map(|offer| offer.report.id.number);
    Ok(numbers.map(|number| (number, held[number - 1].allowance)).collect())
}

/// Returns a ranger with two reports, the first of which broke on its way to a truck, and the truck.
fn after_a_break() -> Result<(Daemon, Daemon)> {
    let (mut ranger, mut truck) = (vehicle(1)?, vehicle(2)?);
    ranger.write(Urgency::Urgent, &[1; 2000], hour(0))?;
    ranger.write(Urgency::Urgent, &[2; 100], hour(1))?;
    meet([&mut ranger, &mut truck], hour(1), 1000)?;
    Ok((ranger, truck))
}

#[test]
fn a_report_that_broke_on_its_way_to_a_vehicle_doesnt_waste_a_meeting_with_base() -> Result<()> {
    for has_restarted in [false, true] {
        let ((mut ranger, _), mut base) = (after_a_break()?, base(0)?);
        if has_restarted {
            ranger = Daemon::restart(ranger.disk)?;
        }

        assert_eq!(offered(&ranger, &base)?, [(2, 7), (1, 3)]);
        meet([&mut ranger, &mut base], hour(2), 1000)?;
        assert!(base.disk.bodies().keys().map(|id| id.number).eq([2]));
    }
    Ok(())
}

#[test]
fn it_isnt_moved_again_when_its_allowance_comes_back() -> Result<()> {
    let (mut ranger, truck) = after_a_break()?;
    ranger.write(Urgency::Urgent, &[3; 100], hour(2))?;
    assert_eq!(offered(&ranger, &truck)?, [(2, 7), (1, 7), (3, 7)]);
    Ok(())
}

#[test]
fn a_report_that_broke_stays_ahead_of_one_thats_written_afterward() -> Result<()> {
    let (mut ranger, mut base) = (vehicle(1)?, base(0)?);
    ranger.write(Urgency::Urgent, &[1; 1800], hour(0))?;
    meet([&mut ranger, &mut base], hour(0), 1000)?;
    ranger.write(Urgency::Urgent, &[2; 600], hour(1))?;

    assert_eq!(offered(&ranger, &base)?, [(1, 7), (2, 7)]);
    meet([&mut ranger, &mut base], hour(1), 2500)?;
    assert!(base.disk.bodies().keys().map(|id| id.number).eq([1]));
    Ok(())
}

#[test]
fn one_dated_far_ahead_lets_a_later_report_go_before_the_one_that_broke() -> Result<()> {
    let (mut ranger, mut base) = (vehicle(1)?, base(0)?);
    ranger.write(Urgency::Urgent, &[1; 1800], hour(0))?;
    ranger.write(Urgency::Urgent, &[2; 300], hour(1000))?;
    meet([&mut ranger, &mut base], hour(1), 1000)?;
    ranger.write(Urgency::Urgent, &[3; 300], hour(2))?;

    assert_eq!(offered(&ranger, &base)?, [(3, 7), (2, 7), (1, 7)]);
    Ok(())
}
