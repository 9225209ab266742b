#!/bin/sh
# Builds the library as a Rust crate, and runs the Rust caller's tests.
set -eu

stet build --lib rust desense.stet -o dist/rust
cargo test --offline --quiet --manifest-path hosts/rust/Cargo.toml
