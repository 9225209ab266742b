[package]
name = "monitor"
version = "0.1.0"
edition = "2021"

[dependencies]
stet_desense = { path = "../../dist/rust" }
