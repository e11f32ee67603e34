//! What the tests share.

// Each test file is a crate of its own, and uses only some of this.
#![allow(dead_code)]

use patrol::disk::{Disk, Fault, Progress};
use patrol::{Daemon, Packet, Result, UnknownBodies};
use std::time::{Duration, SystemTime, UNIX_EPOCH};
use stet_courier::{decode, encode, Courier, Message, Outcome, ReportId, Settings, Summary};

pub const NOW: SystemTime = UNIX_EPOCH;
pub const UNBROKEN: usize = usize::MAX;
pub const PUMP: &[u8] = b"The pump at Okondeka is broken";
pub const EACH_PROGRESS: [Progress; 3] = [Progress::Nothing, Progress::Half, Progress::All];

pub fn hour(number: u64) -> SystemTime {
    UNIX_EPOCH + Duration::from_secs(1_800_000_000 + number * 3600)
}

pub fn photo(size: usize) -> Vec<u8> {
    (0..size).map(|at| (at % 251) as u8).collect()
}

pub fn vehicle(id: u32) -> Result<Daemon> {
    vehicle_with_storage(id, 1_000_000)
}

pub fn vehicle_with_storage(id: u32, capacity: usize) -> Result<Daemon> {
    Daemon::new(Courier::vehicle(id, &Settings::with_defaults(capacity))?)
}

pub fn base(id: u32) -> Result<Daemon> {
    Daemon::new(Courier::base(id)?)
}

/// What one side of a meeting sent.
#[derive(Default)]
pub struct Sent {
    /// Where each piece began, and its length.
    pub pieces: Vec<(usize, usize)>,
    pub outcomes: Vec<Outcome>,
    /// The packet that the end of the meeting cut off.
    pub lost: Option<Packet>,
}

/// Has a meeting in which only one side sends, and that ends after `count` replies.
pub fn send(sender: &mut Daemon, receiver: &mut Daemon, count: usize) -> Result<Sent> {
    let mut sent = Sent::default();
    let mut next = sender.hear(&receiver.greet(sender.courier.id()?, NOW)?, NOW)?;
    while let Some(packet) = next.take_if(|_| sent.outcomes.len() < count) {
        if let Message::Piece(piece) = decode(&packet.message)? {
            sent.pieces.push((piece.start, piece.contents.len()));
        }
        let answer = receiver.hear(&packet, NOW)?.expect("a reply");
        let Message::Reply(reply) = decode(&answer.message)? else { panic!("a reply was sent") };
        sent.outcomes.push(reply.outcome);
        next = sender.hear(&answer, NOW)?;
    }
    Ok(Sent { lost: next, ..sent })
}

/// Returns a greeting that reads as an earlier build's does, so that long reports are sent whole.
pub fn earlier_greeting(daemon: &mut Daemon, peer: u32) -> Result<Packet> {
    let Message::Summary(summary) = decode(&daemon.greet(peer, NOW)?.message)? else {
        panic!("a summary was sent")
    };
    let message = encode(&Message::Summary(Summary { parts: None, ..summary }))?;
    Ok(Packet { message, body: None })
}

/// Lets a disk make `skipped` more writes, and has it fail the `count` after those.
pub fn fail_writes(disk: &mut Disk, skipped: usize, count: usize, progress: Progress) {
    let first = disk.writes() + skipped;
    disk.fault = Some(Fault { writes: first..first.saturating_add(count), progress });
}

/// Takes a step on a new daemon for each write that the step makes, and each way that it can fail.
/// Returns those daemons, so that a test needn't know how many writes there are, or their order.
pub fn after_each_failed_write<T>(
    start: impl Fn() -> Result<Daemon>,
    step: impl Fn(&mut Daemon) -> Result<T>,
) -> Result<Vec<Daemon>> {
    let mut calm = start()?;
    let before = calm.disk.writes();
    step(&mut calm)?;

    let mut failed = Vec::new();
    for skipped in 0..calm.disk.writes() - before {
        for progress in EACH_PROGRESS {
            let mut daemon = start()?;
            fail_writes(&mut daemon.disk, skipped, 1, progress);
            assert!(step(&mut daemon).is_err_and(|error| error.is::<std::io::Error>()));
            failed.push(daemon);
        }
    }
    assert!(!failed.is_empty(), "the step wrote nothing");
    Ok(failed)
}

/// Returns the bodies that a refusal to start lists. Any write before it fails the test.
pub fn refusal(disk: &Disk) -> Vec<ReportId> {
    let mut read_only = disk.clone();
    fail_writes(&mut read_only, 0, usize::MAX, Progress::Nothing);
    let error = Daemon::restart(read_only).err().expect("it should refuse to start");
    error.downcast::<UnknownBodies>().expect("it should write nothing").ids
}
