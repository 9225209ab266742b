//! How long a site takes when its carriers are in several bands, and few products land.

use std::fs;
use std::path::PathBuf;
use std::sync::mpsc;
use std::thread;
use std::time::Duration;

use monitor::{DiskFolder, OnAir};
use stet_desense::stet::block_on;
use stet_desense::{flag_products, load_site, plan_cavities, Budget, Outcome, Site};

/// `count` frequencies, every 25 kHz from `lowest` up.
fn band(lowest: i64, count: i64) -> Vec<i64> {
    (0..count).map(|at| lowest + at * 25_000).collect()
}

fn load(name: &str, carriers: &[i64], channels: &[i64], (low, high): (i64, i64)) -> Site {
    let transmitters = carriers.iter().enumerate().map(|(at, hertz)| {
        format!(r#"{{"name": "t{at}", "antenna": "a", "frequency_hz": {hertz}, "power_dbm": 45}}"#)
    });
    let receivers = channels.iter().enumerate().map(|(at, hertz)| {
        format!(
            r#"{{"name": "r{at}", "antenna": "b", "channel_hz": {hertz}, "bandwidth_hz": 12500,
                 "preselector": {{"low_hz": {low}, "high_hz": {high}}}}}"#
        )
    });
    let file = format!(
        r#"{{"transmitters": [{}], "receivers": [{}],
             "couplings": [{{"antennas": ["a", "b"], "isolation_db": 65}}]}}"#,
        transmitters.collect::<Vec<_>>().join(", "),
        receivers.collect::<Vec<_>>().join(", ")
    );

    let folder = PathBuf::from(env!("CARGO_TARGET_TMPDIR")).join(name);
    fs::create_dir_all(&folder).unwrap();
    fs::write(folder.join("site.json"), file).unwrap();
    block_on(load_site(&DiskFolder(folder))).unwrap()
}

/// A call can't be stopped, so one that's late is left running until the tests end.
fn in_ten_seconds<T: Send + 'static>(call: impl FnOnce() -> T + Send + 'static) -> T {
    let (sender, receiver) = mpsc::channel();
    thread::spawn(move || sender.send(call()));
    receiver.recv_timeout(Duration::from_secs(10)).unwrap()
}

fn assert_soon_clear(name: &str, carriers: &[i64], channels: &[i64], passband: (i64, i64)) {
    let site = load(name, carriers, channels, passband);
    let (site, report) = in_ten_seconds(move || {
        let report = flag_products(&site, None, &OnAir::All).unwrap();
        (site, report)
    });
    assert!(report.products.is_empty() && report.overloads.is_empty());
    assert!(report.on_channel.is_empty() && report.outside_passband.is_empty());

    let budget = Budget::new(200_000, 25.0, 8).unwrap();
    let plans = in_ten_seconds(move || plan_cavities(&site, &budget, &OnAir::All).unwrap());
    assert_eq!(plans.len(), channels.len());
    assert!(plans.iter().all(|plan| plan.outcome == Outcome::Clear));
}

#[test]
fn a_second_band_does_not_slow_an_empty_report() {
    for (upper, lower) in [(200, 1), (150, 50)] {
        let carriers = [band(851_000_000, upper), band(770_000_000, lower)].concat();
        let channels = band(806_000_000, 20);
        assert_soon_clear(
            "two_bands",
            &carriers,
            &channels,
            (764_000_000, 870_000_000),
        );
    }
}
