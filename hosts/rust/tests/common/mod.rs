//! What the tests share.

// Each test file is a crate of its own, and uses only some of this.
#![allow(dead_code)]

use patrol::disk::{Disk, Fault, Progress};
use patrol::{Daemon, Result, UnknownBodies};
use std::time::{Duration, SystemTime, UNIX_EPOCH};
use stet_courier::{Courier, ReportId, Settings};

pub const NOW: SystemTime = UNIX_EPOCH;
pub const UNBROKEN: usize = usize::MAX;
pub const PUMP: &[u8] = b"The pump at Okondeka is broken";
pub const EACH_PROGRESS: [Progress; 3] = [Progress::Nothing, Progress::Half, Progress::All];

pub fn hour(number: u64) -> SystemTime {
    UNIX_EPOCH + Duration::from_secs(1_800_000_000 + number * 3600)
}

pub fn photo(size: usize) -> Vec<u8> {
    (0..size).map(|at| (at % 251) as u8).collect()
}

pub fn vehicle(id: u32) -> Result<Daemon> {
    vehicle_with_storage(id, 1_000_000)
}

pub fn vehicle_with_storage(id: u32, capacity: usize) -> Result<Daemon> {
    Daemon::new(Courier::vehicle(id, &Settings::with_defaults(capacity))?)
}

pub fn base(id: u32) -> Result<Daemon> {
    Daemon::new(Courier::base(id)?)
}

/// Lets a disk make `skipped` more writes, and has it fail the `count` after those.
pub fn fail_writes(disk: &mut Disk, skipped: usize, count: usize, progress: Progress) {
    let first = disk.writes() + skipped;
    disk.fault = Some(Fault { writes: first..first.saturating_add(count), progress });
}

/// Takes a step on a new daemon for each write that the step makes, and each way that it can fail.
/// Returns those daemons, so that a test needn't know how many writes there are, or their order.
pub fn after_each_failed_write<T>(
    start: impl Fn() -> Result<Daemon>,
    step: impl Fn(&mut Daemon) -> Result<T>,
) -> Result<Vec<Daemon>> {
    let mut calm = start()?;
    let before = calm.disk.writes();
    step(&mut calm)?;

    let mut failed = Vec::new();
    for skipped in 0..calm.disk.writes() - before {
        for progress in EACH_PROGRESS {
            let mut daemon = start()?;
            fail_writes(&mut daemon.disk, skipped, 1, progress);
            assert!(step(&mut daemon).is_err_and(|error| error.is::<std::io::Error>()));
            failed.push(daemon);
        }
    }
    assert!(!failed.is_empty(), "the step wrote nothing");
    Ok(failed)
}

/// Returns the bodies that a refusal to start lists. Any write before it fails the test.
pub fn refusal(disk: &Disk) -> Vec<ReportId> {
    let mut read_only = disk.clone();
    fail_writes(&mut read_only, 0, usize::MAX, Progress::Nothing);
    let error = Daemon::restart(read_only).err().expect("it should refuse to start");
    error.downcast::<UnknownBodies>().expect("it should write nothing").ids
}
