mod common;

use std::thread;

use common::caller::{monitor, refusal, report};
use common::files::notched_hilltop;
use common::hilltop;
use monitor::OnAir;
use stet_desense::stet::{Error, ErrorKind};
use stet_desense::{flag_products, plan_cavities, Budget, RetuneError, Site};

fn frequencies(site: &Site) -> Vec<i64> {
    let report = flag_products(site, None, &OnAir::All).unwrap();
    let products = report.products.iter();
    products.map(|product| product.frequency_hz).collect()
}

#[test]
fn refusals_can_be_told_apart_and_leave_the_site_as_it_was() {
    let (site, budget) = (hilltop(), Budget::new(200_000, 25.0, 8).unwrap());
    let answers = || {
        (
            flag_products(&site, None, &OnAir::All).unwrap(),
            plan_cavities(&site, &budget, &OnAir::All).unwrap(),
        )
    };
    let before = answers();

    assert!(matches!(
        site.retune("fier", 153_550_000),
        Err(Error::Failed(RetuneError::UnknownReceiver { name })) if name == "fier"
    ));
    assert!(matches!(
        site.retune("fire", 6250),
        Err(Error::Failed(RetuneError::ChannelReachesZero { receiver })) if receiver == "fire"
    ));
    for center in [i64::MIN, -1, 0, 3_000_000_000_001, i64::MAX] {
        assert!(matches!(
            site.retune("fier", center),
            Err(Error::Call(error)) if error.kind == ErrorKind::InvalidArgument
        ));
    }
    assert_eq!(answers(), before);

    site.retune("fire", 153_550_000).unwrap();
    assert_eq!(answers(), before);
}

#[test]
fn a_second_site_outlives_the_first() {
    let first = hilltop();
    let second = first.retune("fire", 153_550_000).unwrap();
    drop(first);
    assert_eq!(frequencies(&second), [153_550_000; 3]);

    let third = second.retune("fire", 157_200_000).unwrap();
    drop(second);
    assert_eq!(frequencies(&third), [157_200_000; 3]);
}

#[test]
fn threads_that_retune_one_site_each_get_their_own() {
    let site = &hilltop();
    let cases = [
        (153_550_000, Some(vec![153_550_000; 3])),
        (157_200_000, Some(vec![157_200_000; 3])),
        (154_286_251, Some(vec![])),
        (6250, None),
    ];
    thread::scope(|scope| {
        for (center, expected) in &cases {
            scope.spawn(move || {
                for _ in 0..200 {
                    let second = site.retune("fire", *center).ok();
                    assert_eq!(second.as_ref().map(frequencies), *expected);
                    assert_eq!(frequencies(site), [154_280_000; 3]);
                }
            });
        }
    });
}

#[test]
fn a_retune_prints_the_second_sites_report_or_plan() {
    let lines = [
        "-76.00 dBm on fire at 153550000 Hz: +2 sheriff -1 taxi\n",
        "-121.00 dBm on fire at 153550000 Hz: +3 sheriff -2 roads\n",
        "-133.46 dBm on fire at 153550000 Hz: +1 sheriff +2 roads -2 taxi\n",
    ];
    assert_eq!(
        monitor("--retune fire 153550000", "hilltop", &[]),
        report(&lines.concat())
    );
    assert_eq!(
        monitor("--retune fire 153550000", "hilltop", &["sheriff", "roads"]),
        report(lines[1])
    );
    assert_eq!(
        monitor("--retune fire 153550000 --plan 200000 25 8", "hilltop", &[]),
        report(
            "fire: overloads 0, harmful 1\n  \
               notch 155010000 Hz (sheriff): overloads 0, harmful 0\n  \
               clear\n"
        )
    );
    for center in ["6251", "3000000000000"] {
        assert_eq!(
            monitor(&format!("--retune fire {center}"), "hilltop", &[]),
            report("outside passband: fire\n")
        );
    }
}

#[test]
fn a_refused_retune_says_why_and_nothing_else() {
    for (plan, keyed) in [
        ("", &[][..]),
        ("", &["sherif"]),
        ("--plan 200000 25 8", &[]),
    ] {
        for name in ["fier", "Fire", "sheriff"] {
            assert_eq!(
                monitor(
                    &format!("--retune {name} 153550000 {plan}"),
                    "hilltop",
                    keyed
                ),
                refusal(&format!("no receiver is named \"{name}\""))
            );
        }
        for center in [1, 6250] {
            assert_eq!(
                monitor(&format!("--retune fire {center} {plan}"), "hilltop", keyed),
                refusal("fire's channel would reach down to 0 Hz")
            );
        }
    }

    let notched = notched_hilltop("notch_in_the_way", &[153_600_000]);
    assert_eq!(
        monitor("--retune fire 153550000", &notched, &[]),
        refusal("the notch at 153600000 Hz would cover some of fire's channel")
    );
}
