# Patrol Report Courier
A library for a Rust daemon that decides which field reports to hand over when two vehicles meet.
