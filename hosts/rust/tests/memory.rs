mod common;

use common::draws::Draws;
use common::files::{empty_folder, SiteFile};
use common::load;
use monitor::OnAir;
use stet_desense::stet::Limits;
use stet_desense::{flag_products, Site};

/// Every preselector passes every carrier. The carriers may be scattered or all on one frequency,
/// and their powers may tie, or rise so that the search keeps finding stronger products.
fn draw_site(draws: &mut Draws, carriers: usize, receivers: usize) -> Site {
    let channels = draws.one_of(&[1, 10, 200]);
    let power_step = draws.below(2) as i64;
    let (low, high) = (150_000_000, 155_000_000);
    let mut file = SiteFile::default();
    for at in 0..carriers {
        let step = draws.below(channels) as i64;
        let (hertz, power) = (low + step * 25_000, 20 + step * power_step);
        file.transmitter(&format!("t{at}"), "mast", hertz, power);
    }
    for at in 0..receivers {
        let center = low + draws.below(channels) as i64 * 25_000;
        let bandwidth = draws.one_of(&[12_500, 200_000, 5_000_000]) as i64;
        file.receiver(&format!("r{at}"), (center, bandwidth), (low, high), &[]);
    }

    let folder = empty_folder("drawn");
    file.coupling("mast", 70).write(folder.join("site.json"));
    load(folder)
}

#[test]
fn memory_follows_the_site_and_the_limit_however_many_products_land() {
    let mut draws = Draws(1);
    let mut most_left_out = 0;
    for _ in 0..40 {
        let (carriers, receivers) = (draws.below(36), 1 + draws.below(4));
        let limit = draws.one_of(&[0, 1, 50, 1000]);
        let site = draw_site(&mut draws, carriers, receivers);

        // That's 2 KB for each carrier and for each product that's asked for, and a little more.
        let allowed = 2048 * (32 + carriers + receivers * limit);
        let flag = || flag_products(&site, Some(limit), &OnAir::All);
        let report = Limits::new()
            .memory(allowed as u64)
            .run(flag)
            .unwrap_or_else(|error| {
                panic!("{carriers} carriers, {receivers} receivers and a limit of {limit}: {error}")
            });
        most_left_out = most_left_out.max(report.left_out);
    }
    assert!(most_left_out > 1_000_000, "no site was crowded");
}
