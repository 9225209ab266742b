//! Prints a site's overloads, its warnings and its strongest products: monitor FOLDER [KEYED...].
//! With no names, every transmitter is keyed. With `--plan WIDTH_HZ DEPTH_DB MOST` before the
//! folder, it prints the cavities to add instead. With `--retune RECEIVER CHANNEL_HZ` before all of
//! those, it answers as if that receiver's channel were centered there.

use std::collections::BTreeSet;
use std::error::Error;
use std::ffi::OsString;
use std::io::{self, Write};
use std::path::PathBuf;
use std::str::FromStr;
use std::{env, process::ExitCode};

use monitor::{in_background, DiskFolder, OnAir};
use stet_desense::stet::block_on;
use stet_desense::{
    flag_products, is_frequency, load_site, plan_cavities, Budget, CarrierOnChannel, Counts,
    Outcome, Product, Site,
};

const SHOWN: usize = 50;

const USAGE: &str = "usage: monitor [--retune RECEIVER CHANNEL_HZ] \
                     [--plan WIDTH_HZ DEPTH_DB MOST] FOLDER [KEYED...]";

struct Request {
    /// A receiver's name, and the new center of its channel.
    retune: Option<(String, i64)>,
    /// It's given for a plan, and not for a report.
    budget: Option<Budget>,
    folder: PathBuf,
    on_air: OnAir,
}

fn main() -> ExitCode {
    let Some(request) = parse(env::args_os().skip(1)) else {
        eprintln!("{USAGE}");
        return ExitCode::from(2);
    };

    match block_on(answer(request)) {
        Ok(()) => ExitCode::SUCCESS,
        Err(error) => {
            eprintln!("monitor: {error}");
            ExitCode::FAILURE
        }
    }
}

fn parse(args: impl Iterator<Item = OsString>) -> Option<Request> {
    let mut args = args.peekable();
    let mut retune = None;
    if args.next_if(|arg| arg == "--retune").is_some() {
        // With both values left out, a plan's width would pass for the center.
        let receiver = args.next_if(|arg| arg != "--plan")?.into_string().ok()?;
        let channel_hz =
            number(args.next()?).filter(|&hertz| matches!(is_frequency(hertz), Ok(true)))?;
        retune = Some((receiver, channel_hz));
    }

    let mut budget = None;
    if args.next_if(|arg| arg == "--plan").is_some() {
        let width_hz = number(args.next()?)?;
        let depth_db = number(args.next()?)?;
        let most = number(args.next()?)?;
        budget = Some(Budget::new(width_hz, depth_db, most).ok()?);
    }

    // A `--retune` that's repeated or out of place isn't taken for the folder.
    let folder = args.next_if(|arg| arg != "--retune")?.into();
    let keyed: BTreeSet<String> = args
        .map(|name| name.into_string().ok())
        .collect::<Option<_>>()?;
    let on_air = match keyed.len() {
        0 => OnAir::All,
        _ => OnAir::Only(keyed),
    };
    Some(Request {
        retune,
        budget,
        folder,
        on_air,
    })
}

fn number<T: FromStr>(arg: OsString) -> Option<T> {
    arg.to_str()?.parse().ok()
}

async fn answer(request: Request) -> Result<(), Box<dyn Error>> {
    let Request {
        retune,
        budget,
        folder,
        on_air,
    } = request;
    let mut site = load_site(&DiskFolder(folder)).await?;
    if let Some((receiver, channel_hz)) = retune {
        site = site.retune(&receiver, channel_hz)?;
    }

    // The library would refuse these names too, but without saying which they are.
    if let OnAir::Only(keyed) = &on_air {
        let known = site.transmitter_names()?;
        let unknown: Vec<String> = keyed
            .difference(&known)
            .map(|name| format!("{name:?}"))
            .collect();
        if !unknown.is_empty() {
            let names = unknown.join(", ");
            return Err(
                format!("these transmitter names aren't in the site files: {names}").into(),
            );
        }
    }

    match budget {
        Some(budget) => print_plan(site, budget, on_air).await,
        None => print_report(site, on_air).await,
    }
}

async fn print_report(site: Site, on_air: OnAir) -> Result<(), Box<dyn Error>> {
    // A crowded site takes a while to search, so that's kept off the event loop too.
    let report = in_background(move || flag_products(&site, Some(SHOWN), &on_air)).await?;

    let mut out = io::stdout().lock();
    for overload in &report.overloads {
        writeln!(
            out,
            "overload: {} reaches {} at {} dBm",
            overload.transmitter, overload.receiver, overload.level_dbm
        )?;
    }
    for carrier in &report.on_channel {
        writeln!(out, "{}", describe_on_channel(carrier))?;
    }
    for receiver in &report.outside_passband {
        writeln!(out, "outside passband: {receiver}")?;
    }
    for product in &report.products {
        writeln!(out, "{}", describe(product))?;
    }
    if report.left_out > 0 {
        writeln!(out, "and {} more, none stronger", report.left_out)?;
    }
    Ok(())
}

fn describe_on_channel(carrier: &CarrierOnChannel) -> String {
    format!(
        "on channel: {} reaches {} at {} dBm",
        carrier.transmitter, carrier.receiver, carrier.level_dbm
    )
}

fn describe(product: &Product) -> String {
    let terms: Vec<String> = product
        .terms
        .iter()
        .map(|term| format!("{:+} {}", term.coefficient, term.transmitter))
        .collect();
    format!(
        "{} dBm on {} at {} Hz: {}",
        product.level_dbm,
        product.receiver,
        product.frequency_hz,
        terms.join(" ")
    )
}

async fn print_plan(site: Site, budget: Budget, on_air: OnAir) -> Result<(), Box<dyn Error>> {
    let plans = in_background(move || plan_cavities(&site, &budget, &on_air)).await?;

    let mut out = io::stdout().lock();
    for plan in &plans {
        writeln!(out, "{}: {}", plan.receiver, describe_counts(&plan.before))?;
        for carrier in &plan.on_channel {
            writeln!(out, "  {}", describe_on_channel(carrier))?;
        }
        if plan.is_outside_passband {
            writeln!(out, "  outside passband: {}", plan.receiver)?;
        }
        for cavity in &plan.cavities {
            writeln!(
                out,
                "  notch {} Hz ({}): {}",
                cavity.frequency_hz,
                cavity.carriers.join(", "),
                describe_counts(&cavity.after)
            )?;
        }
        let outcome = match plan.outcome {
            Outcome::Clear => "clear",
            Outcome::NeedsMore => "needs more",
            Outcome::Stuck => "stuck",
        };
        writeln!(out, "  {outcome}")?;
    }
    Ok(())
}

fn describe_counts(counts: &Counts) -> String {
    format!("overloads {}, harmful {}", counts.overloads, counts.harmful)
}
