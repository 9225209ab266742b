use std::error::Error;

use monitor::{in_background, DiskFolder, OnAir};
use stet_desense::stet::block_on;
use stet_desense::{flag_products, load_site};

fn main() -> Result<(), Box<dyn Error>> {
    // A daemon would run this on its own async runtime.
    block_on(async {
        let site = load_site(&DiskFolder("hilltop".into())).await?;
        let report = in_background(move || flag_products(&site, Some(50), &OnAir::All)).await?;

        for each in &report.overloads {
            println!("{} overloads {}", each.transmitter, each.receiver);
        }
        for each in &report.on_channel {
            println!("{} is on {}'s channel", each.transmitter, each.receiver);
        }
        for receiver in &report.outside_passband {
            println!("{receiver}'s channel is outside its passband");
        }
        for product in &report.products {
            print!("{} dBm on {}:", product.level_dbm, product.receiver);
            for term in &product.terms {
                print!(" {:+} {}", term.coefficient, term.transmitter);
            }
            println!();
        }
        Ok(())
    })
}
