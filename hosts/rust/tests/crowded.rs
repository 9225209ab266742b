use std::fs;
use std::path::{Path, PathBuf};
use std::process::Command;

use monitor::{DiskFolder, OnAir};
use stet_desense::stet::{block_on, Error, Limits};
use stet_desense::{flag_products, load_site, plan_cavities, Budget, Outcome, RetuneError};

const CHANNEL: i64 = 152_500_000;

fn write_site(name: &str, frequencies: &[i64]) -> PathBuf {
    let folder = PathBuf::from(env!("CARGO_TARGET_TMPDIR")).join(name);
    fs::create_dir_all(&folder).unwrap();
    for (at, frequency) in frequencies.iter().enumerate() {
        let power = 40 + at % 13;
        let file = format!(
            r#"{{"transmitters": [{{"name": "t{at}", "antenna": "a{at}",
                   "frequency_hz": {frequency}, "power_dbm": {power}}}],
                "couplings": [{{"antennas": ["a{at}", "top"], "isolation_db": 70}}]}}"#
        );
        fs::write(folder.join(format!("t{at}.json")), file).unwrap();
    }
    let file = format!(
        r#"{{"receivers": [{{"name": "fire", "antenna": "top", "channel_hz": {CHANNEL},
            "bandwidth_hz": 12500, "preselector": {{"low_hz": 150000000, "high_hz": 155000000}}}}]}}"#
    );
    fs::write(folder.join("fire.json"), file).unwrap();
    folder
}

/// Returns each way to choose `size` carriers with repeats, as a set of bits and a sum.
fn choices(frequencies: &[i64], size: usize) -> Vec<(u128, i64)> {
    if size == 0 {
        return vec![(0, 0)];
    }
    let mut all = Vec::new();
    for (last, frequency) in frequencies.iter().enumerate() {
        for (carriers, sum) in choices(&frequencies[..=last], size - 1) {
            all.push((carriers | 1 << last, sum + frequency));
        }
    }
    all
}

/// Counts products another way than the library does. In a band this narrow, one can only land if
/// it adds one more carrier than it subtracts.
fn count_products(frequencies: &[i64]) -> i64 {
    let mut count = 0;
    for size in [1, 2] {
        let mut added = choices(frequencies, size + 1);
        added.sort_by_key(|choice| choice.1);
        for (subtracted, sum) in choices(frequencies, size) {
            let first = added.partition_point(|choice| choice.1 - sum < CHANNEL - 6250);
            let end = added.partition_point(|choice| choice.1 - sum <= CHANNEL + 6250);
            let landing = added[first..end].iter();
            count += landing.filter(|choice| choice.0 & subtracted == 0).count() as i64;
        }
    }
    count
}

#[test]
fn a_hundred_carriers_in_one_passband_are_all_accounted_for() {
    let frequencies: Vec<i64> = (0..100)
        .map(|at| 150_000_000 + at * at * 37 % 797 * 6250)
        .collect();
    let folder = write_site("crowded", &frequencies);
    let site = block_on(load_site(&DiskFolder(folder))).unwrap();
    let report = flag_products(&site, Some(1000), &OnAir::All).unwrap();
    assert_eq!(report.products.len(), 1000);
    assert_eq!(1000 + report.left_out, count_products(&frequencies));
    assert!(report
        .products
        .is_sorted_by(|a, b| a.level_dbm >= b.level_dbm));
}

// A trunked system has its carriers on one raster, so that millions of products land.
#[test]
fn the_strongest_fifty_of_millions_fit_in_a_megabyte() {
    let frequencies: Vec<i64> = (0..100).map(|at| CHANNEL + (at - 50) * 25_000).collect();
    let folder = write_site("trunked", &frequencies);
    let site = block_on(load_site(&DiskFolder(folder))).unwrap();
    let flag = || flag_products(&site, Some(50), &OnAir::All);
    let report = Limits::new().memory(1 << 20).run(flag).unwrap();
    assert_eq!(50 + report.left_out, count_products(&frequencies));
}

#[test]
fn the_caller_prints_the_strongest_fifty_and_counts_the_rest() {
    let frequencies: Vec<i64> = (0..12).map(|at| CHANNEL + (at - 5) * 25_000).collect();
    let folder = write_site("busy", &frequencies);
    let mut monitor = Command::new(env!("CARGO_BIN_EXE_monitor"));
    let output = monitor.arg(&folder).output().unwrap();
    assert!(output.status.success());
    let printed = String::from_utf8(output.stdout).unwrap();
    let lines: Vec<&str> = printed.lines().collect();

    let site = block_on(load_site(&DiskFolder(folder))).unwrap();
    let whole = flag_products(&site, None, &OnAir::All).unwrap();
    assert_eq!(lines[0], "on channel: t5 reaches fire at -25.00 dBm");
    for (line, product) in lines[1..].iter().zip(&whole.products[..50]) {
        assert!(line.starts_with(&format!("{} dBm on fire", product.level_dbm)));
    }
    let rest = count_products(&frequencies) - 50;
    assert_eq!(lines[51..], [format!("and {rest} more, none stronger")]);
}

// The channels are far below the carriers, so that no product lands.
#[test]
fn the_caller_prints_every_overload_of_a_site_that_has_thousands() {
    let frequencies: Vec<i64> = (0..100).map(|at| CHANNEL + (at - 50) * 25_000).collect();
    let folder = write_site("deafened", &frequencies);
    let receivers: Vec<String> = (0..200)
        .map(|at| {
            format!(
                r#"{{"name": "r{at}", "antenna": "top", "channel_hz": 50000000,
                     "bandwidth_hz": 12500, "iip3_dbm": -20,
                     "preselector": {{"low_hz": 150000000, "high_hz": 155000000}}}}"#
            )
        })
        .collect();
    let file = format!(r#"{{"receivers": [{}]}}"#, receivers.join(", "));
    fs::write(folder.join("fire.json"), file).unwrap();

    let mut overloads = Vec::new();
    for receiver in 0..200 {
        for at in 0..100 {
            overloads.push((30 - at % 13, format!("r{receiver}"), format!("t{at}")));
        }
    }
    overloads.sort();
    let expected = overloads.iter().map(|(negated, receiver, transmitter)| {
        format!("overload: {transmitter} reaches {receiver} at -{negated}.00 dBm")
    });

    let mut outside: Vec<String> = (0..200)
        .map(|at| format!("outside passband: r{at}"))
        .collect();
    outside.sort();

    let mut monitor = Command::new(env!("CARGO_BIN_EXE_monitor"));
    let output = monitor.arg(&folder).output().unwrap();
    assert!(output.status.success());
    let printed = String::from_utf8(output.stdout).unwrap();
    assert!(printed.lines().eq(expected.chain(outside)));
}

/// Adds fields to the receiver that `write_site` wrote.
fn add_to_receiver(folder: &Path, fields: &str) {
    let file = fs::read_to_string(folder.join("fire.json")).unwrap();
    let edited = file.replace(r#""antenna""#, &format!(r#"{fields}, "antenna""#));
    fs::write(folder.join("fire.json"), edited).unwrap();
}

#[test]
fn a_plan_for_a_million_harmful_products_fits_in_a_quarter_of_a_megabyte() {
    let frequencies: Vec<i64> = (0..70).map(|at| CHANNEL + (at - 35) * 25_000).collect();
    let folder = write_site("all_harmful", &frequencies);
    add_to_receiver(&folder, r#""floor_dbm": -1000"#);
    let site = block_on(load_site(&DiskFolder(folder))).unwrap();
    let budget = Budget::new(200_000, 25.0, 2).unwrap();
    let plan = || plan_cavities(&site, &budget, &OnAir::All);
    let plans = Limits::new().memory(1 << 18).run(plan).unwrap();
    assert_eq!(plans[0].before.harmful, count_products(&frequencies));
    assert!(plans[0].before.harmful > 1_000_000);
    assert_eq!(plans[0].cavities.len(), 2);
    assert_eq!(plans[0].outcome, Outcome::NeedsMore);
}

#[test]
fn each_of_a_hundred_steps_is_what_the_files_give_with_those_cavities_written_in() {
    let frequencies: Vec<i64> = (0..16).map(|at| CHANNEL + (at - 7) * 25_000).collect();
    let load = |notches: &[String]| {
        let folder = write_site("written_back", &frequencies);
        let fields = format!(r#""iip3_dbm": -15, "notches": [{}]"#, notches.join(", "));
        add_to_receiver(&folder, &fields);
        block_on(load_site(&DiskFolder(folder))).unwrap()
    };

    let budget = Budget::new(60_000, 1.335, 100).unwrap();
    let plan = &plan_cavities(&load(&[]), &budget, &OnAir::All).unwrap()[0];
    assert_eq!(plan.cavities.len(), 100);
    assert!(plan.before.overloads > plan.cavities[99].after.overloads);
    assert!(plan.before.harmful > plan.cavities[99].after.harmful);

    let mut notches = Vec::new();
    for cavity in &plan.cavities {
        let center = cavity.frequency_hz;
        let notch =
            format!(r#"{{"frequency_hz": {center}, "width_hz": 60000, "depth_db": 1.335}}"#);
        notches.insert(0, notch);
        let report = flag_products(&load(&notches), None, &OnAir::All).unwrap();
        let harmful = report
            .products
            .iter()
            .filter(|each| each.level_dbm.units() > -12_000);
        assert_eq!(cavity.after.harmful, harmful.count() as i64);
        assert_eq!(cavity.after.overloads, report.overloads.len() as i64);
    }
}

// The notches are far below the carriers, 10 Hz apart, and listed from the highest down.
#[test]
fn a_receiver_with_fifty_thousand_notches_is_retuned_up_to_the_first_that_is_in_the_way() {
    let frequencies: Vec<i64> = (0..12).map(|at| CHANNEL + (at - 5) * 25_000).collect();
    let folder = write_site("many_notches", &frequencies);
    let notches: Vec<String> = (0..50_000)
        .map(|at| 1_500_000 - 10 * at)
        .map(|center| format!(r#"{{"frequency_hz": {center}, "width_hz": 1, "depth_db": 200}}"#))
        .collect();
    add_to_receiver(&folder, &format!(r#""notches": [{}]"#, notches.join(", ")));
    let site = block_on(load_site(&DiskFolder(folder))).unwrap();

    for (center, in_the_way) in [(993_760, 1_000_010), (1_200_000, 1_206_250)] {
        assert!(matches!(
            site.retune("fire", center),
            Err(Error::Failed(RetuneError::NotchOnChannel { receiver, frequency_hz }))
                if receiver == "fire" && frequency_hz == in_the_way
        ));
    }

    let away = site.retune("fire", 993_759).unwrap();
    let back = away.retune("fire", CHANNEL).unwrap();
    assert_eq!(
        flag_products(&back, None, &OnAir::All).unwrap(),
        flag_products(&site, None, &OnAir::All).unwrap()
    );
}
