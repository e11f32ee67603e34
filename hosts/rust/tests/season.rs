//! Checks that the routing is worth having, on the simulated park.

use patrol::{season::simulate, Result};
use stet_courier::{Settings, Urgency};

#[test]
fn copies_halve_the_wait_for_urgent_reports_and_the_truck_is_learned() -> Result<()> {
    let settings = Settings::with_defaults(40_000);
    for seed in 1..=3 {
        let alone =
            simulate(&Settings { routine_allowance: 0, urgent_allowance: 0, ..settings }, seed)?;
        let sharing = simulate(&settings, seed)?;

        assert_eq!(sharing.delivered(), sharing.written);
        assert!(sharing.median_delay(Urgency::Urgent) * 2 < alone.median_delay(Urgency::Urgent));
        assert!(sharing.median_delay(Urgency::Routine) < alone.median_delay(Urgency::Routine));
        assert_eq!(sharing.scores.iter().max(), sharing.scores.last());
    }
    Ok(())
}
