//! Leaves gaps in an author's delivered reports, and checks what the summaries then say and cost.

mod common;

use common::{base, vehicle, NOW, PUMP, UNBROKEN};
use patrol::{meet, Result};
use stet_courier::{ReportId, Urgency};

#[test]
fn a_thousand_receipts_after_a_damaged_report_leave_room_for_an_urgent_one() -> Result<()> {
    let (mut ranger, mut truck, mut scout) = (vehicle(1)?, vehicle(2)?, vehicle(3)?);
    let mut base = base(0)?;
    let pump = ranger.write(Urgency::Urgent, PUMP, NOW)?;
    let mut body = ranger.disk.bodies()[&pump].clone();
    body.contents[0] ^= 1;
    ranger.disk.store_body(pump, body)?;

    for _ in 0..1000 {
        ranger.write(Urgency::Routine, b"41 oryx", NOW)?;
        meet([&mut ranger, &mut base], NOW, UNBROKEN)?;
    }
    meet([&mut truck, &mut base], NOW, UNBROKEN)?;
    meet([&mut scout, &mut base], NOW, UNBROKEN)?;

    for station in [&mut base, &mut ranger, &mut truck, &mut scout] {
        let size = station.greet(4, NOW)?.message.len();
        assert!(size < 200, "a summary took {size} bytes");
    }
    for number in 1..=1002 {
        let has_receipt = truck.courier.has_receipt(&ReportId { author: 1, number })?;
        assert_eq!(has_receipt, (2..=1001).contains(&number), "report {number}");
    }
    assert!(ranger.courier.holds(&pump)?);

    let snare = truck.write(Urgency::Urgent, &[b'x'; 300], NOW)?;
    meet([&mut truck, &mut scout], NOW, 4000)?;
    assert_eq!(scout.disk.bodies()[&snare].contents, [b'x'; 300]);
    Ok(())
}
