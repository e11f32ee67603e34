//! Runs the same season with and without copies, and prints how long reports took to reach base.

use patrol::{season::simulate, Result};
use stet_courier::{Settings, Urgency};

fn main() -> Result<()> {
    let sharing = Settings::with_defaults(40_000);
    let alone = Settings { routine_allowance: 0, urgent_allowance: 0, ..sharing };
    let (alone, sharing) = (simulate(&alone, 1)?, simulate(&sharing, 1)?);

    for (title, season) in [("Each carries its own", &alone), ("With the courier", &sharing)] {
        println!(
            "{title}: {} of {} delivered; median {} h if urgent, {} h if routine",
            season.delivered(),
            season.written,
            season.median_delay(Urgency::Urgent),
            season.median_delay(Urgency::Routine),
        );
    }
    println!("Learned scores, of the patrols and then the truck: {:?}", sharing.scores);
    Ok(())
}
