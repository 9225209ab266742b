mod common;

use std::collections::BTreeSet;
use std::sync::atomic::{AtomicUsize, Ordering};
use std::thread;

use common::caller::{monitor, refusal, report};
use common::files::{hilltop_with, notched_hilltop};
use common::{hilltop, only};
use monitor::OnAir;
use stet_desense::stet::{BoxError, ErrorKind};
use stet_desense::{flag_products, plan_cavities, Budget, Keying};

#[test]
fn a_budget_that_is_out_of_range_is_refused() {
    let top = 3_000_000_000_000;
    assert!(Budget::new(1, 1.0, 0).is_ok() && Budget::new(top, 200.0, 100).is_ok());
    for (width_hz, depth_db, most) in [
        (0, 25.0, 8),
        (top + 1, 25.0, 8),
        (200_000, 0.99, 8),
        (200_000, 200.01, 8),
        (200_000, f64::NAN, 8),
        (200_000, 25.0, -1),
        (200_000, 25.0, 101),
    ] {
        let error = Budget::new(width_hz, depth_db, most).unwrap_err();
        assert_eq!(error.kind, ErrorKind::InvalidArgument);
    }
}

/// Reports that everything is keyed, and counts how often it's asked.
struct Counting(AtomicUsize);

impl Keying for Counting {
    fn keyed(&self, known: BTreeSet<String>) -> Result<BTreeSet<String>, BoxError> {
        self.0.fetch_add(1, Ordering::Relaxed);
        Ok(known)
    }
}

#[test]
fn a_plan_asks_once_what_is_keyed_and_leaves_the_site_as_it_was() {
    let (site, budget) = (hilltop(), Budget::new(200_000, 25.0, 8).unwrap());
    let report = flag_products(&site, None, &OnAir::All).unwrap();

    let error = plan_cavities(&site, &budget, &only(&["roads", "sherif"])).unwrap_err();
    assert_eq!(error.kind, ErrorKind::Aborted);
    assert!(error.reason.contains("Keying.keyed"), "{error}");

    let keying = Counting(AtomicUsize::new(0));
    let plans = plan_cavities(&site, &budget, &keying).unwrap();
    assert_eq!(plans[0].cavities.len(), 2);
    assert_eq!(keying.0.into_inner(), 1);
    assert_eq!(flag_products(&site, None, &OnAir::All).unwrap(), report);
}

#[test]
fn threads_that_share_a_site_and_a_budget_each_get_their_own_plan() {
    let (site, budget) = (&hilltop(), &Budget::new(200_000, 25.0, 8).unwrap());
    let cases = [
        (OnAir::All, Some((2, 2))),
        (only(&["sheriff", "roads"]), Some((1, 2))),
        (only(&["roads", "pager"]), Some((0, 0))),
        (only(&["ghost"]), None),
    ];
    thread::scope(|scope| {
        for (on_air, expected) in &cases {
            scope.spawn(move || {
                for _ in 0..200 {
                    let plans = plan_cavities(site, budget, on_air).ok();
                    let sizes = plans.map(|all| (all[0].before.harmful, all[0].cavities.len()));
                    assert_eq!(sizes, *expected);
                }
            });
        }
    });
}

#[test]
fn a_plan_is_printed_in_place_of_the_report() {
    let lines = [
        "fire: overloads 0, harmful 2\n",
        "  notch 155010000 Hz (sheriff): overloads 0, harmful 2\n",
        "  notch 155010000 Hz (sheriff): overloads 0, harmful 0\n",
        "  clear\n",
    ];
    for options in [
        "--plan 200000 25 8",
        "--plan 200000 25 2",
        "--plan 200000 24.5 100",
    ] {
        assert_eq!(monitor(options, "hilltop", &[]), report(&lines.concat()));
    }
    assert_eq!(
        monitor("--plan 200000 25 1", "hilltop", &[]),
        report(&[lines[0], lines[1], "  needs more\n"].concat())
    );

    let notched = notched_hilltop("notched", &[155_010_000]);
    assert_eq!(
        monitor("--plan 200000 25 8", &notched, &[]),
        report(&[lines[0], lines[2], lines[3]].concat())
    );
}

#[test]
fn a_plan_counts_overloads_too() {
    let folder = hilltop_with("taxi_at_the_point", &[(": 70}", ": 44}")]);
    assert_eq!(
        monitor("--plan 200000 25 8", &folder, &[]),
        report(
            "fire: overloads 1, harmful 3\n  \
               notch 156470000 Hz (taxi): overloads 0, harmful 2\n  \
               notch 155010000 Hz (sheriff): overloads 0, harmful 2\n  \
               notch 155010000 Hz (sheriff): overloads 0, harmful 0\n  \
               clear\n"
        )
    );
}

#[test]
fn a_wide_cavity_names_each_carrier_that_it_covers_or_cannot_be_used() {
    assert_eq!(
        monitor("--plan 3000000 25 8", "hilltop", &[]),
        report(
            "fire: overloads 0, harmful 2\n  \
               notch 156470000 Hz (sheriff, roads, taxi): overloads 0, harmful 0\n  \
               clear\n"
        )
    );
    for options in ["--plan 3000000 25 8", "--plan 3000000 25 0"] {
        assert_eq!(
            monitor(options, "hilltop", &["sheriff", "roads"]),
            report("fire: overloads 0, harmful 1\n  stuck\n")
        );
    }
}

#[test]
fn a_plan_names_a_misspelled_carrier() {
    assert_eq!(
        monitor("--plan 200000 25 8", "hilltop", &["sherif"]),
        refusal(r#"these transmitter names aren't in the site files: "sherif""#)
    );
}
