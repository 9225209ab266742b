mod draws;

use std::fs;
use std::path::PathBuf;

use draws::Draws;
use monitor::{DiskFolder, OnAir};
use stet_desense::stet::{block_on, Limits};
use stet_desense::{flag_products, load_site, Site};

/// Every preselector passes every carrier. The carriers may be scattered or all on one frequency,
/// and their powers may tie, or rise so that the search keeps finding stronger products.
fn draw_site(draws: &mut Draws, carriers: usize, receivers: usize) -> Site {
    let channels = draws.one_of(&[1, 10, 200]);
    let power_step = draws.below(2);
    let transmitters: Vec<String> = (0..carriers)
        .map(|at| {
            let frequency = 150_000_000 + draws.below(channels) * 25_000;
            let power = 20 + power_step * (frequency - 150_000_000) / 25_000;
            format!(
                r#"{{"name": "t{at}", "antenna": "mast",
                     "frequency_hz": {frequency}, "power_dbm": {power}}}"#
            )
        })
        .collect();
    let receivers: Vec<String> = (0..receivers)
        .map(|at| {
            let channel = 150_000_000 + draws.below(channels) * 25_000;
            let bandwidth = draws.one_of(&[12_500, 200_000, 5_000_000]);
            format!(
                r#"{{"name": "r{at}", "antenna": "top",
                     "channel_hz": {channel}, "bandwidth_hz": {bandwidth},
                     "preselector": {{"low_hz": 150000000, "high_hz": 155000000}}}}"#
            )
        })
        .collect();
    let file = format!(
        r#"{{"transmitters": [{}], "receivers": [{}],
             "couplings": [{{"antennas": ["mast", "top"], "isolation_db": 70}}]}}"#,
        transmitters.join(", "),
        receivers.join(", ")
    );

    let folder = PathBuf::from(env!("CARGO_TARGET_TMPDIR")).join("drawn");
    fs::create_dir_all(&folder).unwrap();
    fs::write(folder.join("site.json"), file).unwrap();
    block_on(load_site(&DiskFolder(folder))).unwrap()
}

#[test]
fn memory_follows_the_site_and_the_limit_however_many_products_land() {
    let mut draws = Draws(1);
    let mut most_left_out = 0;
    for _ in 0..40 {
        let (carriers, receivers) = (draws.below(36), 1 + draws.below(4));
        let limit = draws.one_of(&[0, 1, 50, 1000]);
        let site = draw_site(&mut draws, carriers, receivers);

        // That's 2 KB for each carrier and for each product that's asked for, and a little more.
        let allowed = 2048 * (32 + carriers + receivers * limit);
        let flag = || flag_products(&site, Some(limit), &OnAir::All);
        let report = Limits::new()
            .memory(allowed as u64)
            .run(flag)
            .unwrap_or_else(|error| {
                panic!("{carriers} carriers, {receivers} receivers and a limit of {limit}: {error}")
            });
        most_left_out = most_left_out.max(report.left_out);
    }
    assert!(most_left_out > 1_000_000, "no site was crowded");
}
