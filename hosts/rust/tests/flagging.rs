mod common;

use std::thread;

use common::caller::{monitor, report};
use common::{hilltop, only};
use monitor::OnAir;
use stet_desense::stet::ErrorKind;
use stet_desense::{flag_products, Site};

fn count(site: &Site, on_air: &OnAir) -> usize {
    flag_products(site, None, on_air).unwrap().products.len()
}

// 2 roads - pager lands on the channel too, but the preselector stops the pager.
#[test]
fn the_caller_prints_the_sample_sites_products() {
    assert_eq!(
        monitor("", "hilltop", &[]),
        report(
            "-68.00 dBm on fire at 154280000 Hz: +2 sheriff -1 roads\n\
         -72.98 dBm on fire at 154280000 Hz: +1 sheriff +1 roads -1 taxi\n\
         -146.00 dBm on fire at 154280000 Hz: +3 roads -2 taxi\n"
        )
    );
}

#[test]
fn a_report_of_an_unknown_carrier_is_refused_and_the_site_stays_usable() {
    let site = hilltop();
    for stranger in ["ghost", "Sheriff", "fire", ""] {
        let error = flag_products(&site, None, &only(&["roads", stranger])).unwrap_err();
        assert_eq!(error.kind, ErrorKind::Aborted);
        assert!(error.reason.contains("Keying.keyed"), "{error}");
        assert!(!error.handles_closed);
    }
    assert_eq!(count(&site, &OnAir::All), 3);
}

#[test]
fn threads_that_share_a_site_each_get_their_own_answer() {
    let site = &hilltop();
    let reports = [
        (OnAir::All, Some(3)),
        (only(&["sheriff", "roads"]), Some(1)),
        (only(&["roads", "pager"]), Some(0)),
        (only(&["ghost"]), None),
    ];
    thread::scope(|scope| {
        for (on_air, expected) in &reports {
            scope.spawn(move || {
                for _ in 0..200 {
                    let answer = flag_products(site, None, on_air).ok();
                    assert_eq!(answer.map(|report| report.products.len()), *expected);
                }
            });
        }
    });
}
