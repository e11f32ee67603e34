[package]
name = "patrol"
version = "0.1.0"
edition = "2021"

[dependencies]
stet_courier = { path = "../../dist/rust" }
