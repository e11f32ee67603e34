//! Keeps the disk in step with the courier, so that a crash at any point loses no report.
//!
//! The state and a body can't be written at once, so a crash can leave a *stray*: a body that the
//! state doesn't account for, and that nobody needs. A restart has to delete it. But if someone has
//! replaced the state, a body that it doesn't account for may be the only copy of a report.
//!
//! To tell those apart, `commit` first lists on the disk each body that it could leave over, with
//! the checksum of the state that would leave it so. A new body is a stray until the new state is
//! stored, and an unwanted one from then on. `recover` deletes a body only if it's listed with the
//! state that's on the disk. Both empty the list before the daemon answers anyone, or a backup from
//! just before a confirmed report would look like a crash.
//!
//! Parts need no list, since their senders still have the whole report.

use crate::disk::Disk;
use crate::{Body, Result};
use std::collections::BTreeSet;
use std::fmt;
use stet_courier::{Arrival, Courier, PartChange, Piece, ReportId};

/// What a step changes on the disk, besides the state.
#[derive(Default)]
pub struct Changes<'a> {
    pub body: Option<(ReportId, Body)>,
    pub piece: Option<&'a Piece>,
    /// A part that was finished or damaged.
    pub ended_part: Option<ReportId>,
    /// The reports whose bodies or parts were dropped or cleared.
    pub unwanted: &'a [ReportId],
}

impl Changes<'_> {
    /// Returns what a parcel or a piece has ended or displaced. Its caller adds what it has brought.
    pub fn deletions_for(arrival: &Arrival) -> Changes<'_> {
        let ended_part = (arrival.part == PartChange::Delete).then_some(arrival.reply.report);
        Changes { ended_part, unwanted: &arrival.dropped, ..Changes::default() }
    }
}

/// Stores the courier's state and what goes with it. The order matters. With these writes in this
/// order, and a packet sent only after them, a crash at any point neither loses a report nor takes
/// back something that a peer has heard.
pub fn commit(disk: &mut Disk, courier: &Courier, changes: Changes) -> Result<()> {
    let state = courier.save()?;
    list_strays(disk, &changes, &state)?;

    if let Some((id, body)) = changes.body {
        disk.store_body(id, body)?;
    }
    if let Some(piece) = changes.piece {
        disk.store_piece(piece.parcel.report.id, piece.start, &piece.contents)?;
    }
    disk.store_state(state)?;
    if let Some(id) = changes.ended_part {
        disk.delete_part(&id)?;
    }
    for id in changes.unwanted {
        if disk.parts().contains_key(id) {
            disk.delete_part(id)?;
        } else {
            disk.delete_body(id)?;
        }
    }
    forget_strays(disk)
}

/// Deletes what an unfinished commit left behind, given the courier that was restored from the disk.
/// If `strays_to_delete` refuses, this writes nothing.
pub fn recover(disk: &mut Disk, courier: &Courier) -> Result<()> {
    for id in &strays_to_delete(disk, courier)? {
        disk.delete_body(id)?;
    }
    for id in &unknown_parts(disk, courier)? {
        disk.delete_part(id)?;
    }
    forget_strays(disk)
}

/// Decides whether the daemon may start. Each body that the state doesn't account for has to be a
/// stray. Any other shows that the state was replaced, and then this fails with `UnknownBodies`.
fn strays_to_delete(disk: &Disk, courier: &Courier) -> Result<Vec<ReportId>> {
    let unknown = unknown_bodies(disk, courier)?;
    if !unknown.iter().all(|&id| is_stray(disk, id)) {
        return Err(UnknownBodies { ids: unknown }.into());
    }
    Ok(unknown)
}

/// A vehicle's state accounts for the bodies that it holds, and a base's for those that it has
/// receipts for. This lists the rest.
fn unknown_bodies(disk: &Disk, courier: &Courier) -> Result<Vec<ReportId>> {
    let is_base = courier.is_base()?;
    let mut unknown = Vec::new();
    for id in disk.bodies().keys() {
        let is_known = if is_base { courier.has_receipt(id)? } else { courier.holds(id)? };
        if !is_known {
            unknown.push(*id);
        }
    }
    Ok(unknown)
}

fn unknown_parts(disk: &Disk, courier: &Courier) -> Result<Vec<ReportId>> {
    let known = courier.parts()?;
    let is_unknown = |id: &ReportId| known.binary_search_by_key(id, |part| part.report.id).is_err();
    Ok(disk.parts().keys().copied().filter(is_unknown).collect())
}

/// A body that's left over if a commit stops with a certain state on the disk.
#[derive(Clone, Copy, PartialEq, Eq, PartialOrd, Ord)]
pub struct Stray {
    pub id: ReportId,
    pub state_checksum: [u8; 4],
}

impl Stray {
    pub fn new(id: ReportId, state: &[u8]) -> Stray {
        Stray { id, state_checksum: *state.last_chunk().expect("a state ends with its checksum") }
    }
}

fn list_strays(disk: &mut Disk, changes: &Changes, new_state: &[u8]) -> Result<()> {
    let mut strays = BTreeSet::new();
    strays.extend(changes.body.iter().map(|&(id, _)| Stray::new(id, disk.state())));
    strays.extend(changes.unwanted.iter().map(|&id| Stray::new(id, new_state)));
    if !strays.is_empty() {
        disk.store_strays(strays)?;
    }
    Ok(())
}

fn is_stray(disk: &Disk, id: ReportId) -> bool {
    disk.strays().contains(&Stray::new(id, disk.state()))
}

fn forget_strays(disk: &mut Disk) -> Result<()> {
    if !disk.strays().is_empty() {
        disk.store_strays(BTreeSet::new())?;
    }
    Ok(())
}

/// Why a daemon won't start: its state has been replaced, and doesn't account for some bodies on the
/// disk. They may be the only copies.
#[derive(Debug, PartialEq)]
pub struct UnknownBodies {
    /// In order, by author and then by number.
    pub ids: Vec<ReportId>,
}

impl fmt::Display for UnknownBodies {
    fn fmt(&self, out: &mut fmt::Formatter) -> fmt::Result {
        write!(out, "the state doesn't account for these bodies, so move them off the disk:")?;
        for id in &self.ids {
            write!(out, "\nvehicle {}'s report {}", id.author, id.number)?;
        }
        Ok(())
    }
}

impl std::error::Error for UnknownBodies {}
