use std::error::Error;

use monitor::{in_background, DiskFolder, OnAir};
use stet_desense::stet::block_on;
use stet_desense::{load_site, plan_cavities, Budget};

fn main() -> Result<(), Box<dyn Error>> {
    block_on(async {
        let site = load_site(&DiskFolder("hilltop".into())).await?;
        let budget = Budget::new(200_000, 25.0, 8)?;
        let plans = in_background(move || plan_cavities(&site, &budget, &OnAir::All)).await?;
        for plan in &plans {
            for cavity in &plan.cavities {
                println!("notch {} at {} Hz", plan.receiver, cavity.frequency_hz);
            }
        }
        Ok(())
    })
}
