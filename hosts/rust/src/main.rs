//! Prints a site's overloads and its strongest products: monitor FOLDER [KEYED...].
//! With no names, every transmitter is keyed.

use std::collections::BTreeSet;
use std::error::Error;
use std::ffi::OsString;
use std::io::{self, Write};
use std::path::PathBuf;
use std::{env, process::ExitCode};

use monitor::{in_background, DiskFolder, OnAir};
use stet_desense::{flag_products, load_site, stet::block_on, Product};

const SHOWN: usize = 50;

fn main() -> ExitCode {
    let mut args = env::args_os().skip(1);
    let folder = args.next();
    let keyed: Result<BTreeSet<String>, _> = args.map(OsString::into_string).collect();
    let (Some(folder), Ok(keyed)) = (folder, keyed) else {
        eprintln!("usage: monitor FOLDER [KEYED...]");
        return ExitCode::from(2);
    };
    let on_air = match keyed.len() {
        0 => OnAir::All,
        _ => OnAir::Only(keyed),
    };

    match block_on(print_report(folder.into(), on_air)) {
        Ok(()) => ExitCode::SUCCESS,
        Err(error) => {
            eprintln!("monitor: {error}");
            ExitCode::FAILURE
        }
    }
}

async fn print_report(folder: PathBuf, on_air: OnAir) -> Result<(), Box<dyn Error>> {
    let site = load_site(&DiskFolder(folder)).await?;

    // The library would refuse these names too, but without saying which they are.
    if let OnAir::Only(keyed) = &on_air {
        let known = site.transmitter_names()?;
        let unknown: Vec<String> = keyed
            .difference(&known)
            .map(|name| format!("{name:?}"))
            .collect();
        if !unknown.is_empty() {
            let names = unknown.join(", ");
            return Err(
                format!("these transmitter names aren't in the site files: {names}").into(),
            );
        }
    }

    // A crowded site takes a while to search, so that's kept off the event loop too.
    let report = in_background(move || flag_products(&site, Some(SHOWN), &on_air)).await?;

    let mut out = io::stdout().lock();
    for overload in &report.overloads {
        writeln!(
            out,
            "overload: {} reaches {} at {} dBm",
            overload.transmitter, overload.receiver, overload.level_dbm
        )?;
    }
    for product in &report.products {
        writeln!(out, "{}", describe(product))?;
    }
    if report.left_out > 0 {
        writeln!(out, "and {} more, none stronger", report.left_out)?;
    }
    Ok(())
}

fn describe(product: &Product) -> String {
    let terms: Vec<String> = product
        .terms
        .iter()
        .map(|term| format!("{:+} {}", term.coefficient, term.transmitter))
        .collect();
    format!(
        "{} dBm on {} at {} Hz: {}",
        product.level_dbm,
        product.receiver,
        product.frequency_hz,
        terms.join(" ")
    )
}
