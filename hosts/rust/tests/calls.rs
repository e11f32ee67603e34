//! Checks how the library's results and errors reach Rust.

use std::time::SystemTime;
use stet_courier::{stet, Courier, Problem, Settings, Urgency};

#[test]
fn a_refusal_and_a_bad_argument_leave_the_courier_usable() {
    let now = SystemTime::now();
    let mut courier = Courier::vehicle(7, &Settings::with_defaults(100)).unwrap();

    let too_large = courier.write(Urgency::Urgent, 101, now);
    assert!(matches!(too_large, Err(stet::Error::Failed(Problem::StorageFull))));
    let empty = courier.write(Urgency::Urgent, 0, now);
    assert!(matches!(empty, Err(stet::Error::Call(_))));

    assert_eq!(courier.write(Urgency::Urgent, 100, now).unwrap().id.number, 1);
}
