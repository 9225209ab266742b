mod common;

use std::thread;

use common::caller::{monitor, refusal, report};
use common::files::{add_copy_of_fire, hilltop_with, notched_hilltop};
use common::{hilltop, load, only};
use monitor::OnAir;
use stet_desense::stet::ErrorKind;
use stet_desense::{flag_products, Site};

fn count(site: &Site, on_air: &OnAir) -> usize {
    flag_products(site, None, on_air).unwrap().products.len()
}

// 2 roads - pager lands on the channel too, but the preselector stops the pager.
#[test]
fn the_caller_prints_the_sample_sites_products() {
    assert_eq!(
        monitor("", "hilltop", &[]),
        report(
            "-68.00 dBm on fire at 154280000 Hz: +2 sheriff -1 roads\n\
         -72.98 dBm on fire at 154280000 Hz: +1 sheriff +1 roads -1 taxi\n\
         -146.00 dBm on fire at 154280000 Hz: +3 roads -2 taxi\n"
        )
    );
}

#[test]
fn a_report_of_an_unknown_carrier_is_refused_and_the_site_stays_usable() {
    let site = hilltop();
    for stranger in ["ghost", "Sheriff", "fire", ""] {
        let error = flag_products(&site, None, &only(&["roads", stranger])).unwrap_err();
        assert_eq!(error.kind, ErrorKind::Aborted);
        assert!(error.reason.contains("Keying.keyed"), "{error}");
        assert!(!error.handles_closed);
    }
    assert_eq!(count(&site, &OnAir::All), 3);
}

#[test]
fn threads_that_share_a_site_each_get_their_own_answer() {
    let site = &hilltop();
    let reports = [
        (OnAir::All, Some(3)),
        (only(&["sheriff", "roads"]), Some(1)),
        (only(&["roads", "pager"]), Some(0)),
        (only(&["ghost"]), None),
    ];
    thread::scope(|scope| {
        for (on_air, expected) in &reports {
            scope.spawn(move || {
                for _ in 0..200 {
                    let answer = flag_products(site, None, on_air).ok();
                    assert_eq!(answer.map(|report| report.products.len()), *expected);
                }
            });
        }
    });
}

#[test]
fn overloads_are_printed_before_products_and_without_any() {
    let folder = hilltop_with("overloaded", &[(": 65}", ": 30}"), (": 70}", ": 30}")]);
    assert_eq!(
        monitor("", &folder, &["sheriff"]),
        report("overload: sheriff reaches fire at 20.00 dBm\n")
    );
    assert_eq!(monitor("", &folder, &["pager"]), report(""));
    assert_eq!(
        monitor("", &folder, &[]),
        report(
            "overload: sheriff reaches fire at 20.00 dBm\n\
             overload: roads reaches fire at 17.00 dBm\n\
             overload: taxi reaches fire at 14.00 dBm\n\
             39.00 dBm on fire at 154280000 Hz: +3 roads -2 taxi\n\
             37.02 dBm on fire at 154280000 Hz: +1 sheriff +1 roads -1 taxi\n\
             37.00 dBm on fire at 154280000 Hz: +2 sheriff -1 roads\n"
        )
    );
}

#[test]
fn misspelled_carriers_are_named() {
    assert_eq!(
        monitor("", "hilltop", &["sherif", "roads", "taxy"]),
        refusal(r#"these transmitter names aren't in the site files: "sherif", "taxy""#)
    );
}

// The strangers are blank, in another case, a receiver, an antenna, and two names run together.
#[test]
fn any_mix_of_names_gets_a_report_or_is_told_of_just_its_strangers() {
    let known = ["pager", "roads"];
    let strangers = ["", "Sheriff", "fire", "north", "roads, taxi"];
    let chosen = |names: &[&'static str], bits: usize| -> Vec<&str> {
        let positions = (0..names.len()).filter(|at| bits >> at & 1 == 1);
        positions.map(|at| names[at]).collect()
    };

    for bits in 0..1 << (known.len() + strangers.len()) {
        let wrong = chosen(&strangers, bits >> known.len());
        let keyed = [&wrong[..], &chosen(&known, bits), &wrong].concat();
        let (code, printed, complaint) = monitor("", "hilltop", &keyed);
        let quoted: Vec<&str> = complaint.split('"').skip(1).step_by(2).collect();
        assert_eq!(quoted, wrong, "{complaint}");
        if wrong.is_empty() {
            assert_eq!((code, complaint.as_str()), (0, ""));
        } else {
            assert_eq!((code, printed.as_str()), (1, ""));
        }
    }
}

#[test]
fn a_harmonic_counts_only_if_the_preselector_passes_its_carrier() {
    assert_eq!(
        monitor("--retune fire 465030000", "hilltop", &["sheriff"]),
        report("outside passband: fire\n-74.54 dBm on fire at 465030000 Hz: +3 sheriff\n")
    );
    assert_eq!(
        monitor("--retune fire 775050000", "hilltop", &["sheriff"]),
        report("outside passband: fire\n-135.00 dBm on fire at 775050000 Hz: +5 sheriff\n")
    );
    assert_eq!(
        monitor("--retune fire 471600000", "hilltop", &["pager"]),
        report("outside passband: fire\n")
    );
}

#[test]
fn a_notch_that_is_listed_twice_is_two() {
    let folder = notched_hilltop("notched_twice", &[155_010_000; 2]);
    assert_eq!(
        monitor("", &folder, &[]),
        report(
            "-122.98 dBm on fire at 154280000 Hz: +1 sheriff +1 roads -1 taxi\n\
             -146.00 dBm on fire at 154280000 Hz: +3 roads -2 taxi\n\
             -168.00 dBm on fire at 154280000 Hz: +2 sheriff -1 roads\n"
        )
    );
    assert_eq!(
        monitor("--plan 200000 25 8", &folder, &[]),
        report("fire: overloads 0, harmful 0\n  clear\n")
    );
}

#[test]
fn a_notch_or_a_retune_can_give_a_place_in_a_limited_report_to_another_receiver() {
    let with_ambulance = |notches: &[i64]| {
        let folder = notched_hilltop("shared_limit", notches);
        add_copy_of_fire(&folder, "ambulance", 154_280_000);
        load(folder)
    };
    let strongest_two = |site: &Site| {
        let report = flag_products(site, Some(2), &OnAir::All).unwrap();
        assert_eq!(report.left_out, 4);
        let products = report.products.iter();
        Vec::from_iter(products.map(|each| format!("{} {}", each.receiver, each.level_dbm)))
    };

    let plain = with_ambulance(&[]);
    assert_eq!(strongest_two(&plain), ["ambulance -68.00", "fire -68.00"]);
    for site in [
        with_ambulance(&[155_010_000]),
        plain.retune("fire", 153_550_000).unwrap(),
    ] {
        assert_eq!(
            strongest_two(&site),
            ["ambulance -68.00", "ambulance -72.98"]
        );
    }
}

#[test]
fn the_largest_limit_is_allowed_and_one_more_is_refused() {
    let site = hilltop();
    let report = flag_products(&site, Some(1 << 56), &OnAir::All).unwrap();
    assert_eq!((report.products.len(), report.left_out), (3, 0));
    assert_eq!(report, flag_products(&site, None, &OnAir::All).unwrap());

    let error = flag_products(&site, Some((1 << 56) + 1), &OnAir::All).unwrap_err();
    assert_eq!(error.kind, ErrorKind::InvalidArgument);
}
