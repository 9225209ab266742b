mod common;

use std::path::PathBuf;

use common::caller::monitor;
use common::files::{empty_folder, notches, SiteFile};
use common::load;
use monitor::OnAir;
use stet_desense::stet::{Error, Limits};
use stet_desense::{flag_products, plan_cavities, Budget, Outcome, RetuneError};

const CHANNEL: i64 = 152_500_000;
const PASSBAND: (i64, i64) = (150_000_000, 155_000_000);

/// Writes a file for each carrier, and fire.json for the receiver, which has the `optional` fields.
fn write_site(name: &str, frequencies: &[i64], optional: &[&str]) -> PathBuf {
    let folder = empty_folder(name);
    for (at, &hertz) in frequencies.iter().enumerate() {
        let antenna = format!("a{at}");
        SiteFile::default()
            .transmitter(&format!("t{at}"), &antenna, hertz, 40 + at as i64 % 13)
            .coupling(&antenna, 70)
            .write(folder.join(format!("t{at}.json")));
    }
    SiteFile::default()
        .receiver("fire", (CHANNEL, 12_500), PASSBAND, optional)
        .write(folder.join("fire.json"));
    folder
}

/// Returns each way to choose `size` carriers with repeats, as a set of bits and a sum.
fn choices(frequencies: &[i64], size: usize) -> Vec<(u128, i64)> {
    if size == 0 {
        return vec![(0, 0)];
    }
    let mut all = Vec::new();
    for (last, frequency) in frequencies.iter().enumerate() {
        for (carriers, sum) in choices(&frequencies[..=last], size - 1) {
            all.push((carriers | 1 << last, sum + frequency));
        }
    }
    all
}

/// Counts products another way than the library does. In a band this narrow, one can only land if
/// it adds one more carrier than it subtracts.
fn count_products(frequencies: &[i64]) -> i64 {
    let mut count = 0;
    for size in [1, 2] {
        let mut added = choices(frequencies, size + 1);
        added.sort_by_key(|choice| choice.1);
        for (subtracted, sum) in choices(frequencies, size) {
            let first = added.partition_point(|choice| choice.1 - sum < CHANNEL - 6250);
            let end = added.partition_point(|choice| choice.1 - sum <= CHANNEL + 6250);
            let landing = added[first..end].iter();
            count += landing.filter(|choice| choice.0 & subtracted == 0).count() as i64;
        }
    }
    count
}

#[test]
fn a_hundred_carriers_in_one_passband_are_all_accounted_for() {
    let frequencies: Vec<i64> = (0..100)
        .map(|at| 150_000_000 + at * at * 37 % 797 * 6250)
        .collect();
    let folder = write_site("crowded", &frequencies, &[]);
    let site = load(folder);
    let report = flag_products(&site, Some(1000), &OnAir::All).unwrap();
    assert_eq!(report.products.len(), 1000);
    assert_eq!(1000 + report.left_out, count_products(&frequencies));
    assert!(report
        .products
        .is_sorted_by(|a, b| a.level_dbm >= b.level_dbm));
}

// A trunked system has its carriers on one raster, so that millions of products land.
#[test]
fn the_strongest_fifty_of_millions_fit_in_a_megabyte() {
    let frequencies: Vec<i64> = (0..100).map(|at| CHANNEL + (at - 50) * 25_000).collect();
    let folder = write_site("trunked", &frequencies, &[]);
    let site = load(folder);
    let flag = || flag_products(&site, Some(50), &OnAir::All);
    let report = Limits::new().memory(1 << 20).run(flag).unwrap();
    assert_eq!(50 + report.left_out, count_products(&frequencies));
}

#[test]
fn the_caller_prints_the_strongest_fifty_and_counts_the_rest() {
    let frequencies: Vec<i64> = (0..12).map(|at| CHANNEL + (at - 5) * 25_000).collect();
    let folder = write_site("busy", &frequencies, &[]);
    let (code, printed, _) = monitor("", &folder, &[]);
    assert_eq!(code, 0);
    let lines: Vec<&str> = printed.lines().collect();

    let site = load(folder);
    let whole = flag_products(&site, None, &OnAir::All).unwrap();
    assert_eq!(lines[0], "on channel: t5 reaches fire at -25.00 dBm");
    for (line, product) in lines[1..].iter().zip(&whole.products[..50]) {
        assert!(line.starts_with(&format!("{} dBm on fire", product.level_dbm)));
    }
    let rest = count_products(&frequencies) - 50;
    assert_eq!(lines[51..], [format!("and {rest} more, none stronger")]);
}

// The channels are far below the carriers, so that no product lands.
#[test]
fn the_caller_prints_every_overload_of_a_site_that_has_thousands() {
    let frequencies: Vec<i64> = (0..100).map(|at| CHANNEL + (at - 50) * 25_000).collect();
    let folder = write_site("deafened", &frequencies, &[]);
    let mut file = SiteFile::default();
    for at in 0..200 {
        let intercept = r#""iip3_dbm": -20"#;
        file.receiver(
            &format!("r{at}"),
            (50_000_000, 12_500),
            PASSBAND,
            &[intercept],
        );
    }
    file.write(folder.join("fire.json"));

    let mut overloads = Vec::new();
    for receiver in 0..200 {
        for at in 0..100 {
            overloads.push((30 - at % 13, format!("r{receiver}"), format!("t{at}")));
        }
    }
    overloads.sort();
    let expected = overloads.iter().map(|(negated, receiver, transmitter)| {
        format!("overload: {transmitter} reaches {receiver} at -{negated}.00 dBm")
    });

    let mut outside: Vec<String> = (0..200)
        .map(|at| format!("outside passband: r{at}"))
        .collect();
    outside.sort();

    let (code, printed, _) = monitor("", &folder, &[]);
    assert_eq!(code, 0);
    assert!(printed.lines().eq(expected.chain(outside)));
}

#[test]
fn a_plan_for_a_million_harmful_products_fits_in_a_quarter_of_a_megabyte() {
    let frequencies: Vec<i64> = (0..70).map(|at| CHANNEL + (at - 35) * 25_000).collect();
    let folder = write_site("all_harmful", &frequencies, &[r#""floor_dbm": -1000"#]);
    let site = load(folder);
    let budget = Budget::new(200_000, 25.0, 2).unwrap();
    let plan = || plan_cavities(&site, &budget, &OnAir::All);
    let plans = Limits::new().memory(1 << 18).run(plan).unwrap();
    assert_eq!(plans[0].before.harmful, count_products(&frequencies));
    assert!(plans[0].before.harmful > 1_000_000);
    assert_eq!(plans[0].cavities.len(), 2);
    assert_eq!(plans[0].outcome, Outcome::NeedsMore);
}

#[test]
fn each_of_a_hundred_steps_is_what_the_files_give_with_those_cavities_written_in() {
    let frequencies: Vec<i64> = (0..16).map(|at| CHANNEL + (at - 7) * 25_000).collect();
    let site_with = |centers: &[i64]| {
        let fields = [r#""iip3_dbm": -15"#, &notches(centers, 60_000, 1.335)];
        load(write_site("written_back", &frequencies, &fields))
    };

    let budget = Budget::new(60_000, 1.335, 100).unwrap();
    let plan = &plan_cavities(&site_with(&[]), &budget, &OnAir::All).unwrap()[0];
    assert_eq!(plan.cavities.len(), 100);
    assert!(plan.before.overloads > plan.cavities[99].after.overloads);
    assert!(plan.before.harmful > plan.cavities[99].after.harmful);

    let mut centers = Vec::new();
    for cavity in &plan.cavities {
        centers.insert(0, cavity.frequency_hz);
        let report = flag_products(&site_with(&centers), None, &OnAir::All).unwrap();
        let harmful = report
            .products
            .iter()
            .filter(|each| each.level_dbm.units() > -12_000);
        assert_eq!(cavity.after.harmful, harmful.count() as i64);
        assert_eq!(cavity.after.overloads, report.overloads.len() as i64);
    }
}

// The notches are far below the carriers, 10 Hz apart, and listed from the highest down.
#[test]
fn a_receiver_with_fifty_thousand_notches_is_retuned_up_to_the_first_that_is_in_the_way() {
    let frequencies: Vec<i64> = (0..12).map(|at| CHANNEL + (at - 5) * 25_000).collect();
    let centers: Vec<i64> = (0..50_000).map(|at| 1_500_000 - 10 * at).collect();
    let folder = write_site(
        "many_notches",
        &frequencies,
        &[&notches(&centers, 1, 200.0)],
    );
    let site = load(folder);

    for (center, in_the_way) in [(993_760, 1_000_010), (1_200_000, 1_206_250)] {
        assert!(matches!(
            site.retune("fire", center),
            Err(Error::Failed(RetuneError::NotchOnChannel { receiver, frequency_hz }))
                if receiver == "fire" && frequency_hz == in_the_way
        ));
    }

    let away = site.retune("fire", 993_759).unwrap();
    let back = away.retune("fire", CHANNEL).unwrap();
    assert_eq!(
        flag_products(&back, None, &OnAir::All).unwrap(),
        flag_products(&site, None, &OnAir::All).unwrap()
    );
}
