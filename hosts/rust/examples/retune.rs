use std::error::Error;

use monitor::{in_background, DiskFolder, OnAir};
use stet_desense::stet::{self, block_on};
use stet_desense::{flag_products, load_site};

fn main() -> Result<(), Box<dyn Error>> {
    block_on(async {
        let site = load_site(&DiskFolder("hilltop".into())).await?;
        for channel_hz in [153_550_000, 154_286_251, 155_010_000, 6_250] {
            let trial = match site.retune("fire", channel_hz) {
                Ok(trial) => trial,
                Err(stet::Error::Failed(refusal)) => {
                    println!("{channel_hz} Hz: {refusal}");
                    continue;
                }
                Err(error) => return Err(error.into()),
            };
            let report = in_background(move || flag_products(&trial, None, &OnAir::All)).await?;
            let products = report.products.iter();
            let on_fire = products.filter(|each| each.receiver == "fire");
            let is_useless = report.on_channel.iter().any(|each| each.receiver == "fire")
                || report.outside_passband.iter().any(|name| name == "fire");
            if is_useless {
                println!("{channel_hz} Hz: can't be used");
            } else {
                println!("{channel_hz} Hz: {} products", on_fire.count());
            }
        }
        Ok(())
    })
}
