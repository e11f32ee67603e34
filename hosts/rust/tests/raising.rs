//! Raises reports through the daemon, whose disk may fail.

mod common;

use common::{after_each_failed_write, base, fail_writes, vehicle, EACH_PROGRESS, NOW};
use patrol::disk::Progress;
use patrol::{Daemon, Result};
use stet_courier::{decode, stet, Message, Problem, ReportId, Urgency};

const ELEPHANT: &[u8] = b"Dead elephant at the north pan";

fn ranger_with_report() -> Result<(Daemon, ReportId)> {
    let mut ranger = vehicle(1)?;
    let id = ranger.write(Urgency::Routine, ELEPHANT, NOW)?;
    Ok((ranger, id))
}

fn urgencies(daemon: &Daemon) -> Result<Vec<Urgency>> {
    Ok(daemon.courier.held()?.iter().map(|held| held.report.urgency).collect())
}

#[test]
fn a_raise_that_the_disk_fails_is_reported_and_can_be_made_again() -> Result<()> {
    for progress in EACH_PROGRESS {
        for has_crashed in [false, true] {
            let (mut ranger, id) = ranger_with_report()?;
            fail_writes(&mut ranger.disk, 0, 1, progress);
            assert!(ranger.raise(&id).is_err_and(|error| error.is::<std::io::Error>()));

            if has_crashed {
                ranger = Daemon::restart(ranger.disk)?;
                let saved =
                    if progress == Progress::All { Urgency::Urgent } else { Urgency::Routine };
                assert_eq!(urgencies(&ranger)?, [saved]);
            }

            ranger.raise(&id)?;
            let ranger = Daemon::restart(ranger.disk)?;
            assert_eq!(urgencies(&ranger)?, [Urgency::Urgent]);
            assert_eq!(ranger.disk.bodies()[&id].contents, ELEPHANT);
        }
    }
    Ok(())
}

#[test]
fn a_raise_doesnt_save_a_report_whose_body_the_disk_has_just_failed_to_store() -> Result<()> {
    let (before, id) = ranger_with_report()?;
    let write = |ranger: &mut Daemon| ranger.write(Urgency::Routine, b"41 oryx", NOW);
    let mut failed = after_each_failed_write(|| Ok(ranger_with_report()?.0), write)?;
    failed.retain(|ranger| ranger.disk.state() == before.disk.state());
    assert!(!failed.is_empty());

    for mut ranger in failed {
        ranger.raise(&id)?;
        assert_eq!(urgencies(&Daemon::restart(ranger.disk)?)?, [Urgency::Urgent]);
    }
    Ok(())
}

#[test]
fn a_refused_raise_says_why_and_writes_nothing() -> Result<()> {
    let (mut ranger, id) = ranger_with_report()?;
    let writes = ranger.disk.writes();
    let error = ranger.raise(&ReportId { number: 2, ..id }).expect_err("it isn't written");
    assert!(matches!(error.downcast_ref(), Some(stet::Error::Failed(Problem::NotRaisable))));
    assert_eq!(ranger.disk.writes(), writes);
    Ok(())
}

#[test]
fn a_report_thats_raised_during_a_transfer_goes_next() -> Result<()> {
    let ((mut ranger, _), mut base) = (ranger_with_report()?, base(0)?);
    ranger.write(Urgency::Routine, b"41 oryx", NOW)?;
    let last = ranger.write(Urgency::Routine, b"Fence down", NOW)?;
    let first = ranger.hear(&base.greet(1, NOW)?, NOW)?.expect("a parcel");
    ranger.raise(&last)?;

    let reply = base.hear(&first, NOW)?.expect("a reply");
    let next = ranger.hear(&reply, NOW)?.expect("a parcel");
    let Message::Parcel(parcel) = decode(&next.message)? else { panic!("a parcel was sent") };
    assert_eq!((parcel.report.id, parcel.report.urgency), (last, Urgency::Urgent));
    Ok(())
}
