//! How long a site takes when its carriers are in several bands, and few products land.

mod common;

use std::sync::mpsc;
use std::thread;
use std::time::Duration;

use common::draws::Draws;
use common::files::{empty_folder, SiteFile};
use common::load;
use monitor::OnAir;
use stet_desense::{flag_products, plan_cavities, Budget, Outcome, Site};

/// `count` frequencies, every 25 kHz from `lowest` up.
fn band(lowest: i64, count: i64) -> Vec<i64> {
    (0..count).map(|at| lowest + at * 25_000).collect()
}

fn site_of(name: &str, carriers: &[i64], channels: &[i64], passband: (i64, i64)) -> Site {
    let mut file = SiteFile::default();
    for (at, &hertz) in carriers.iter().enumerate() {
        file.transmitter(&format!("t{at}"), "mast", hertz, 45);
    }
    for (at, &hertz) in channels.iter().enumerate() {
        file.receiver(&format!("r{at}"), (hertz, 12_500), passband, &[]);
    }

    let folder = empty_folder(name);
    file.coupling("mast", 65).write(folder.join("site.json"));
    load(folder)
}

/// A call can't be stopped, so one that's late is left running until the tests end.
fn in_ten_seconds<T: Send + 'static>(call: impl FnOnce() -> T + Send + 'static) -> T {
    let (sender, receiver) = mpsc::channel();
    thread::spawn(move || sender.send(call()));
    receiver.recv_timeout(Duration::from_secs(10)).unwrap()
}

fn assert_soon_clear(name: &str, carriers: &[i64], channels: &[i64], passband: (i64, i64)) {
    let site = site_of(name, carriers, channels, passband);
    let (site, report) = in_ten_seconds(move || {
        let report = flag_products(&site, None, &OnAir::All).unwrap();
        (site, report)
    });
    assert!(report.products.is_empty() && report.overloads.is_empty());
    assert!(report.on_channel.is_empty() && report.outside_passband.is_empty());

    let budget = Budget::new(200_000, 25.0, 8).unwrap();
    let plans = in_ten_seconds(move || plan_cavities(&site, &budget, &OnAir::All).unwrap());
    assert_eq!(plans.len(), channels.len());
    assert!(plans.iter().all(|plan| plan.outcome == Outcome::Clear));
}

#[test]
fn a_second_band_does_not_slow_an_empty_report() {
    for (upper, lower) in [(200, 1), (150, 50)] {
        let carriers = [band(851_000_000, upper), band(770_000_000, lower)].concat();
        let channels = band(806_000_000, 20);
        assert_soon_clear(
            "two_bands",
            &carriers,
            &channels,
            (764_000_000, 870_000_000),
        );
    }
}

/// Returns ranges that hold every carrier and every product: each way to add or subtract one, three
/// or five of the bands.
fn reaches(bands: &[Vec<i64>]) -> Vec<(i64, i64)> {
    let (mut sums, mut odd) = (vec![(0, 0)], Vec::new());
    for order in 1..=5 {
        let mut longer = Vec::new();
        for band in bands {
            let (lowest, highest) = (band.iter().min().unwrap(), band.iter().max().unwrap());
            for (low, high) in &sums {
                longer.extend([
                    (low + lowest, high + highest),
                    (low - highest, high - lowest),
                ]);
            }
        }
        longer.sort();
        longer.dedup();
        sums = longer;
        if order % 2 == 1 {
            odd.extend(&sums);
        }
    }
    odd
}

// The bands may be close together or octaves apart, crowded or a lone carrier, and off any raster.
#[test]
fn channels_that_no_mix_of_bands_reaches_are_soon_called_clear() {
    let mut draws = Draws(1);
    for _ in 0..40 {
        let mut bands = Vec::new();
        for at in 0..2 + draws.below(5) {
            let spread = draws.one_of(&[100_000_000, 700_000_000, 2_000_000_000]);
            let lowest = 150_000_000 + draws.below(spread) as i64;
            let count = if at == 0 {
                200
            } else {
                draws.one_of(&[1, 2, 50])
            };
            let scatter = draws.one_of(&[1, 20_000]);
            let band = band(lowest, count as i64).into_iter();
            bands.push(Vec::from_iter(
                band.map(|hertz| hertz + draws.below(scatter) as i64),
            ));
        }

        let reaches = reaches(&bands);
        let channels: Vec<i64> = (0..10_000)
            .map(|_| 100_000_000 + draws.below(2_000_000_000) as i64)
            .filter(|hertz| {
                reaches
                    .iter()
                    .all(|(low, high)| hertz + 6250 < *low || hertz - 6250 > *high)
            })
            .take(20)
            .collect();
        assert_eq!(channels.len(), 20);
        assert_soon_clear(
            "drawn_bands",
            &bands.concat(),
            &channels,
            (1, 3_000_000_000),
        );
    }
}
