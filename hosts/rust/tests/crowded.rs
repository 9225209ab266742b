use std::fs;
use std::path::PathBuf;
use std::process::Command;

use monitor::{DiskFolder, OnAir};
use stet_desense::stet::{block_on, Limits};
use stet_desense::{flag_products, load_site};

const CHANNEL: i64 = 152_500_000;

fn write_site(name: &str, frequencies: &[i64]) -> PathBuf {
    let folder = PathBuf::from(env!("CARGO_TARGET_TMPDIR")).join(name);
    fs::create_dir_all(&folder).unwrap();
    for (at, frequency) in frequencies.iter().enumerate() {
        let power = 40 + at % 13;
        let file = format!(
            r#"{{"transmitters": [{{"name": "t{at}", "antenna": "a{at}",
                   "frequency_hz": {frequency}, "power_dbm": {power}}}],
                "couplings": [{{"antennas": ["a{at}", "top"], "isolation_db": 70}}]}}"#
        );
        fs::write(folder.join(format!("t{at}.json")), file).unwrap();
    }
    let file = format!(
        r#"{{"receivers": [{{"name": "fire", "antenna": "top", "channel_hz": {CHANNEL},
            "bandwidth_hz": 12500, "preselector": {{"low_hz": 150000000, "high_hz": 155000000}}}}]}}"#
    );
    fs::write(folder.join("fire.json"), file).unwrap();
    folder
}

/// Returns each way to choose `size` carriers with repeats, as a set of bits and a sum.
fn choices(frequencies: &[i64], size: usize) -> Vec<(u128, i64)> {
    if size == 0 {
        return vec![(0, 0)];
    }
    let mut all = Vec::new();
    for (last, frequency) in frequencies.iter().enumerate() {
        for (carriers, sum) in choices(&frequencies[..=last], size - 1) {
            all.push((carriers | 1 << last, sum + frequency));
        }
    }
    all
}

/// Counts products another way than the library does. In a band this narrow, one can only land if
/// it adds one more carrier than it subtracts.
fn count_products(frequencies: &[i64]) -> i64 {
    let mut count = 0;
    for size in [1, 2] {
        let mut added = choices(frequencies, size + 1);
        added.sort_by_key(|choice| choice.1);
        for (subtracted, sum) in choices(frequencies, size) {
            let first = added.partition_point(|choice| choice.1 - sum < CHANNEL - 6250);
            let end = added.partition_point(|choice| choice.1 - sum <= CHANNEL + 6250);
            let landing = added[first..end].iter();
            count += landing.filter(|choice| choice.0 & subtracted == 0).count() as i64;
        }
    }
    count
}

#[test]
fn a_hundred_carriers_in_one_passband_are_all_accounted_for() {
    let frequencies: Vec<i64> = (0..100)
        .map(|at| 150_000_000 + at * at * 37 % 797 * 6250)
        .collect();
    let folder = write_site("crowded", &frequencies);
    let site = block_on(load_site(&DiskFolder(folder))).unwrap();
    let report = flag_products(&site, Some(1000), &OnAir::All).unwrap();
    assert_eq!(report.products.len(), 1000);
    assert_eq!(1000 + report.left_out, count_products(&frequencies));
    assert!(report
        .products
        .is_sorted_by(|a, b| a.level_dbm >= b.level_dbm));
}

// A trunked system has its carriers on one raster, so that millions of products land.
#[test]
fn the_strongest_fifty_of_millions_fit_in_a_megabyte() {
    let frequencies: Vec<i64> = (0..100).map(|at| CHANNEL + (at - 50) * 25_000).collect();
    let folder = write_site("trunked", &frequencies);
    let site = block_on(load_site(&DiskFolder(folder))).unwrap();
    let flag = || flag_products(&site, Some(50), &OnAir::All);
    let report = Limits::new().memory(1 << 20).run(flag).unwrap();
    assert_eq!(50 + report.left_out, count_products(&frequencies));
}

#[test]
fn the_caller_prints_the_strongest_fifty_and_counts_the_rest() {
    let frequencies: Vec<i64> = (0..12).map(|at| CHANNEL + (at - 5) * 25_000).collect();
    let folder = write_site("busy", &frequencies);
    let mut monitor = Command::new(env!("CARGO_BIN_EXE_monitor"));
    let output = monitor.arg(&folder).output().unwrap();
    assert!(output.status.success());
    let printed = String::from_utf8(output.stdout).unwrap();
    let lines: Vec<&str> = printed.lines().collect();

    let site = block_on(load_site(&DiskFolder(folder))).unwrap();
    let whole = flag_products(&site, None, &OnAir::All).unwrap();
    for (line, product) in lines.iter().zip(&whole.products[..50]) {
        assert!(line.starts_with(&format!("{} dBm on fire", product.level_dbm)));
    }
    let rest = count_products(&frequencies) - 50;
    assert_eq!(lines[50..], [format!("and {rest} more, none stronger")]);
}

// The channels are far below the carriers, so that no product lands.
#[test]
fn the_caller_prints_every_overload_of_a_site_that_has_thousands() {
    let frequencies: Vec<i64> = (0..100).map(|at| CHANNEL + (at - 50) * 25_000).collect();
    let folder = write_site("deafened", &frequencies);
    let receivers: Vec<String> = (0..200)
        .map(|at| {
            format!(
                r#"{{"name": "r{at}", "antenna": "top", "channel_hz": 50000000,
                     "bandwidth_hz": 12500, "iip3_dbm": -20,
                     "preselector": {{"low_hz": 150000000, "high_hz": 155000000}}}}"#
            )
        })
        .collect();
    let file = format!(r#"{{"receivers": [{}]}}"#, receivers.join(", "));
    fs::write(folder.join("fire.json"), file).unwrap();

    let mut overloads = Vec::new();
    for receiver in 0..200 {
        for at in 0..100 {
            overloads.push((30 - at % 13, format!("r{receiver}"), format!("t{at}")));
        }
    }
    overloads.sort();
    let expected = overloads.iter().map(|(negated, receiver, transmitter)| {
        format!("overload: {transmitter} reaches {receiver} at -{negated}.00 dBm")
    });

    let mut monitor = Command::new(env!("CARGO_BIN_EXE_monitor"));
    let output = monitor.arg(&folder).output().unwrap();
    assert!(output.status.success());
    let printed = String::from_utf8(output.stdout).unwrap();
    assert!(printed.lines().eq(expected));
}
