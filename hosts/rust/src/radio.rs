//! A radio that's simulated in memory. A real daemon replaces this with its own, and calls `greet`,
//! `hear` and `end_meeting` as `meet` does.

use crate::{Body, Daemon, Packet, Result};
use std::collections::VecDeque;
use std::time::SystemTime;

/// Runs a meeting, in which the two take turns until the radio has carried `airtime` bytes and cuts
/// out. Returns how many bytes arrived.
pub fn meet(pair: [&mut Daemon; 2], now: SystemTime, airtime: usize) -> Result<usize> {
    let ids = [pair[0].courier.id()?, pair[1].courier.id()?];

    // Each greets even if the other can't, since that's how two with one id both find out.
    let (first, second) = (pair[0].greet(ids[1], now), pair[1].greet(ids[0], now));
    let mut air = VecDeque::from([(1, first?), (0, second?)]);

    let mut carried = 0;
    while let Some((listener, packet)) = air.pop_front() {
        let size = size_on_air(&packet);
        if size > airtime - carried {
            break;
        }
        carried += size;
        if let Some(answer) = pair[listener].hear(&packet, now)? {
            air.push_back((1 - listener, answer));
        }
    }

    pair[0].end_meeting(ids[1]).and(pair[1].end_meeting(ids[0]))?;
    Ok(carried)
}

fn size_on_air(packet: &Packet) -> usize {
    let body_size = |body: &Body| body.contents.len() + size_of_val(&body.checksum);
    packet.message.len() + packet.body.as_ref().map_or(0, body_size)
}
