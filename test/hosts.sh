#!/bin/sh
# Builds the library as a Rust crate, and runs the Rust caller's tests and README.md's examples.
set -eu

stet build --lib rust desense.stet -o dist/rust
cd hosts/rust
cargo test --offline --quiet

for file in examples/*.rs; do
  printed=$(cargo run --offline --quiet --example "$(basename "$file" .rs)")
  indented=$(echo "$printed" | sed 's/^/    /')
  case $(cat ../../README.md) in
    *"$(cat "$file")"*"$indented"*) ;;
    *) echo "README.md doesn't show $file and then what it prints" >&2; exit 1 ;;
  esac
done
