//! A disk that's simulated in memory, and can be made to fail. A real daemon replaces this with
//! files. It has to sync each write before it returns, and replace the state and the list of
//! strays atomically.

pub use crate::storage::Stray;

use crate::Body;
use std::collections::{BTreeMap, BTreeSet};
use std::io;
use std::ops::Range;
use stet_courier::ReportId;

/// How far a write got before it failed. The daemon can't tell.
#[derive(Clone, Copy, Debug, PartialEq)]
pub enum Progress {
    Nothing,
    /// Only a body or a piece can be left half written.
    Half,
    All,
}

#[derive(Clone, Debug)]
pub struct Fault {
    /// Which writes fail, counting from the disk's first.
    pub writes: Range<usize>,
    pub progress: Progress,
}

/// What outlasts a restart.
#[derive(Clone, Default)]
pub struct Disk {
    state: Vec<u8>,
    bodies: BTreeMap<ReportId, Body>,
    parts: BTreeMap<ReportId, Vec<u8>>,
    strays: BTreeSet<Stray>,
    is_retired: bool,
    writes: usize,
    pub fault: Option<Fault>,
}

impl Disk {
    pub fn state(&self) -> &[u8] {
        &self.state
    }

    /// In a vehicle, the reports that it holds. At base, all that have been delivered.
    pub fn bodies(&self) -> &BTreeMap<ReportId, Body> {
        &self.bodies
    }

    /// What has arrived of the long reports that aren't yet whole.
    pub fn parts(&self) -> &BTreeMap<ReportId, Vec<u8>> {
        &self.parts
    }

    /// What an unfinished commit may have left over. It's empty between commits.
    pub fn strays(&self) -> &BTreeSet<Stray> {
        &self.strays
    }

    /// Whether the station was told that its id is reused.
    pub fn is_retired(&self) -> bool {
        self.is_retired
    }

    /// Counts the writes that have been tried.
    pub fn writes(&self) -> usize {
        self.writes
    }

    pub fn store_state(&mut self, state: Vec<u8>) -> io::Result<()> {
        let (progress, result) = self.begin_write();
        if progress == Progress::All {
            self.state = state;
        }
        result
    }

    pub fn store_body(&mut self, id: ReportId, mut body: Body) -> io::Result<()> {
        let (progress, result) = self.begin_write();
        if progress == Progress::Half {
            body.contents.truncate(body.contents.len() / 2);
        }
        if progress != Progress::Nothing {
            self.bodies.insert(id, body);
        }
        result
    }

    pub fn delete_body(&mut self, id: &ReportId) -> io::Result<()> {
        let (progress, result) = self.begin_write();
        if progress == Progress::All {
            self.bodies.remove(id);
        }
        result
    }

    /// Writes a piece into its part, over anything that a crash left there. Even if it fails, the
    /// bytes before `start` have to stay as they are.
    pub fn store_piece(&mut self, id: ReportId, start: usize, contents: &[u8]) -> io::Result<()> {
        let (progress, result) = self.begin_write();
        let written = match progress {
            Progress::Nothing => return result,
            Progress::Half => &contents[..contents.len() / 2],
            Progress::All => contents,
        };
        let part = self.parts.entry(id).or_default();
        part.resize(start, 0);
        part.extend(written);
        result
    }

    pub fn delete_part(&mut self, id: &ReportId) -> io::Result<()> {
        let (progress, result) = self.begin_write();
        if progress == Progress::All {
            self.parts.remove(id);
        }
        result
    }

    pub fn store_strays(&mut self, strays: BTreeSet<Stray>) -> io::Result<()> {
        let (progress, result) = self.begin_write();
        if progress == Progress::All {
            self.strays = strays;
        }
        result
    }

    pub fn mark_retired(&mut self) -> io::Result<()> {
        let (progress, result) = self.begin_write();
        if progress == Progress::All {
            self.is_retired = true;
        }
        result
    }

    /// Returns how far the next write gets, and what the daemon is told.
    fn begin_write(&mut self) -> (Progress, io::Result<()>) {
        let fault = self.fault.as_ref().filter(|fault| fault.writes.contains(&self.writes));
        self.writes += 1;
        match fault {
            Some(fault) => (fault.progress, Err(io::Error::other("the disk failed"))),
            None => (Progress::All, Ok(())),
        }
    }
}
