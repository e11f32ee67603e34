//! Damages bodies on a disk, and checks which reports the daemon then shows to the ranger.

mod common;

use common::{after_each_failed_write, base, vehicle, NOW, PUMP, UNBROKEN};
use patrol::{meet, Daemon, Result};
use std::time::{Duration, SystemTime};
use stet_courier::{ReportId, Urgency};

#[derive(Clone, Copy, Debug)]
enum Damage {
    Flipped,
    CutShort,
    Deleted,
}

const DAMAGES: [Damage; 3] = [Damage::Flipped, Damage::CutShort, Damage::Deleted];

fn damage(daemon: &mut Daemon, id: ReportId, how: Damage) -> Result<()> {
    let mut body = daemon.disk.bodies()[&id].clone();
    let last = body.contents.len() - 1;
    match how {
        Damage::Flipped => body.contents[last] ^= 1,
        Damage::CutShort => body.contents.truncate(last),
        Damage::Deleted => return Ok(daemon.disk.delete_body(&id)?),
    }
    Ok(daemon.disk.store_body(id, body)?)
}

/// Asks for the list, and checks that asking changes nothing.
fn listed(daemon: &Daemon) -> Result<Vec<(ReportId, Urgency, SystemTime)>> {
    let before = (daemon.courier.save()?, daemon.disk.writes());
    let reports = daemon.damaged_reports()?;
    assert_eq!((daemon.courier.save()?, daemon.disk.writes()), before);
    Ok(reports.iter().map(|report| (report.id, report.urgency, report.written)).collect())
}

#[test]
fn a_rangers_damaged_report_is_listed_and_stays_held() -> Result<()> {
    for how in DAMAGES {
        let (mut ranger, mut base) = (vehicle(1)?, base(0)?);
        let (earlier, later) = (NOW + Duration::from_secs(60), NOW + Duration::from_secs(120));
        let pump = ranger.write(Urgency::Urgent, PUMP, earlier)?;
        let count = ranger.write(Urgency::Routine, b"41 oryx", later)?;
        assert_eq!(listed(&ranger)?, []);

        damage(&mut ranger, pump, how)?;
        let expected = [(pump, Urgency::Urgent, earlier)];
        assert_eq!(listed(&ranger)?, expected);
        let mut ranger = Daemon::restart(ranger.disk)?;
        assert_eq!(listed(&ranger)?, expected);

        meet([&mut ranger, &mut base], later, UNBROKEN)?;
        assert_eq!(base.disk.bodies().keys().collect::<Vec<_>>(), [&count]);
        assert!(ranger.courier.holds(&pump)?);
        assert_eq!(listed(&ranger)?, expected);
    }
    Ok(())
}

/// Returns a ranger who has handed the pump report to a truck, the truck, and the report's id.
fn handed_over() -> Result<(Daemon, Daemon, ReportId)> {
    let (mut ranger, mut truck) = (vehicle(1)?, vehicle(2)?);
    let pump = ranger.write(Urgency::Urgent, PUMP, NOW)?;
    meet([&mut ranger, &mut truck], NOW, UNBROKEN)?;
    Ok((ranger, truck, pump))
}

#[test]
fn a_carriers_damaged_copy_is_listed_by_nobody() -> Result<()> {
    for how in DAMAGES {
        let (ranger, mut truck, pump) = handed_over()?;
        damage(&mut truck, pump, how)?;
        assert!(listed(&ranger)?.is_empty() && listed(&truck)?.is_empty());
    }
    Ok(())
}

#[test]
fn a_damaged_report_is_listed_until_a_good_copys_receipt_arrives() -> Result<()> {
    for how in DAMAGES {
        let (mut ranger, mut truck, pump) = handed_over()?;
        let mut base = base(0)?;
        damage(&mut ranger, pump, how)?;
        assert_eq!(listed(&ranger)?, [(pump, Urgency::Urgent, NOW)]);

        meet([&mut truck, &mut base], NOW, UNBROKEN)?;
        assert_eq!(base.disk.bodies()[&pump].contents, PUMP);
        assert_eq!(listed(&ranger)?, [(pump, Urgency::Urgent, NOW)]);

        meet([&mut ranger, &mut base], NOW, UNBROKEN)?;
        assert!(ranger.courier.held()?.is_empty() && listed(&ranger)?.is_empty());

        damage(&mut base, pump, how)?;
        assert_eq!(listed(&base)?, []);
    }
    Ok(())
}

#[test]
fn whatever_is_damaged_each_of_a_rangers_reports_reaches_base_or_is_listed() -> Result<()> {
    let photo = vec![b'x'; 60_000];
    let fates = DAMAGES.len() + 1;
    for choice in 0..fates.pow(4) {
        let (_, mut truck, carried) = handed_over()?;
        let mut base = base(0)?;
        let mut own = Vec::new();
        for (hours, urgency, contents) in [
            (3, Urgency::Routine, &b"41 oryx"[..]),
            (1, Urgency::Urgent, &photo),
            (2, Urgency::Urgent, b"Fence down"),
        ] {
            let written = NOW + Duration::from_secs(hours * 3600);
            own.push((truck.write(urgency, contents, written)?, urgency, written));
        }

        for (at, id) in [carried, own[0].0, own[1].0, own[2].0].into_iter().enumerate() {
            if let Some(&how) = DAMAGES.get(choice / fates.pow(at as u32) % fates) {
                damage(&mut truck, id, how)?;
            }
        }
        let before = listed(&truck)?;
        meet([&mut truck, &mut base], NOW, UNBROKEN)?;

        own.retain(|(id, ..)| !base.disk.bodies().contains_key(id));
        assert_eq!(before, own, "choice {choice}");
        assert_eq!(listed(&truck)?, own, "choice {choice}");
    }
    Ok(())
}

#[test]
fn after_a_failed_write_the_list_is_of_the_reports_that_were_saved() -> Result<()> {
    let pump = ReportId { author: 1, number: 1 };
    let start = || -> Result<Daemon> {
        let mut ranger = vehicle(1)?;
        ranger.write(Urgency::Urgent, PUMP, NOW)?;
        damage(&mut ranger, pump, Damage::Flipped)?;
        Ok(ranger)
    };
    let write = |ranger: &mut Daemon| ranger.write(Urgency::Routine, b"41 oryx", NOW);

    for ranger in after_each_failed_write(start, write)? {
        assert_eq!(listed(&ranger)?, [(pump, Urgency::Urgent, NOW)]);
    }
    Ok(())
}

#[test]
fn a_damaged_report_can_be_raised_and_is_then_listed_as_urgent() -> Result<()> {
    for how in DAMAGES {
        let (mut ranger, written) = (vehicle(1)?, NOW + Duration::from_secs(60));
        let pump = ranger.write(Urgency::Routine, PUMP, written)?;
        damage(&mut ranger, pump, how)?;

        ranger.raise(&pump)?;
        assert_eq!(listed(&ranger)?, [(pump, Urgency::Urgent, written)]);
        assert_eq!(listed(&Daemon::restart(ranger.disk)?)?, [(pump, Urgency::Urgent, written)]);
    }
    Ok(())
}
