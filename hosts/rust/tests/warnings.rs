//! What the small caller says of a channel that can't be used.

mod common;

use common::caller::{monitor, report};
use common::files::{add_copy_of_fire, hilltop_with};

#[test]
fn a_carrier_on_the_channel_is_reported_up_to_the_channels_edge() {
    for center in [155_010_000, 155_016_250] {
        assert_eq!(
            monitor(
                &format!("--retune fire {center}"),
                "hilltop",
                &["sheriff", "roads"]
            ),
            report("on channel: sheriff reaches fire at -15.00 dBm\n")
        );
    }
    assert_eq!(
        monitor("--retune fire 155016251", "hilltop", &["sheriff", "roads"]),
        report("")
    );
    assert_eq!(
        monitor("--retune fire 155010000", "hilltop", &["roads", "taxi"]),
        report("-82.00 dBm on fire at 155010000 Hz: +2 roads -1 taxi\n")
    );
}

#[test]
fn a_plan_is_not_clear_while_a_carrier_is_on_the_channel() {
    let start = "fire: overloads 0, harmful 1\n  \
                   on channel: sheriff reaches fire at -15.00 dBm\n";
    assert_eq!(
        monitor("--retune fire 155010000 --plan 200000 25 8", "hilltop", &[]),
        report(&format!(
            "{start}  notch 155740000 Hz (roads): overloads 0, harmful 0\n  stuck\n"
        ))
    );
    assert_eq!(
        monitor("--retune fire 155010000 --plan 200000 25 0", "hilltop", &[]),
        report(&format!("{start}  needs more\n"))
    );
    assert_eq!(
        monitor(
            "--retune fire 155010000 --plan 200000 25 8",
            "hilltop",
            &["roads", "taxi"]
        ),
        report(
            "fire: overloads 0, harmful 1\n  \
               notch 155740000 Hz (roads): overloads 0, harmful 0\n  \
               clear\n"
        )
    );
}

#[test]
fn a_carrier_on_the_channel_may_be_an_overload_too() {
    let folder = hilltop_with("on_channel_overload", &[(": 65}", ": 45}")]);
    assert_eq!(
        monitor("--retune fire 155010000", &folder, &["sheriff"]),
        report(
            "overload: sheriff reaches fire at 5.00 dBm\n\
             on channel: sheriff reaches fire at 5.00 dBm\n"
        )
    );
}

const UNHEARD_PLAN: &str = "fire: overloads 0, harmful 0\n  outside passband: fire\n  stuck\n";

#[test]
fn a_preselector_that_is_written_in_megahertz_gets_a_warning() {
    let folder = hilltop_with("megahertz", &[("153000000", "153"), ("157000000", "157")]);
    assert_eq!(
        monitor("", &folder, &[]),
        report("outside passband: fire\n")
    );
    assert_eq!(
        monitor("--plan 200000 25 8", &folder, &[]),
        report(UNHEARD_PLAN)
    );
}

#[test]
fn so_does_a_retune_past_the_passbands_edge() {
    assert_eq!(
        monitor("--retune fire 157000000", "hilltop", &[]),
        report("")
    );
    assert_eq!(
        monitor("--retune fire 157000000 --plan 200000 25 8", "hilltop", &[]),
        report("fire: overloads 0, harmful 0\n  clear\n")
    );
    for center in [157_000_001, 460_000_000] {
        assert_eq!(
            monitor(&format!("--retune fire {center}"), "hilltop", &[]),
            report("outside passband: fire\n")
        );
        assert_eq!(
            monitor(
                &format!("--retune fire {center} --plan 200000 25 8"),
                "hilltop",
                &[]
            ),
            report(UNHEARD_PLAN)
        );
    }

    // The pager is on this channel, but the preselector stops it.
    assert_eq!(
        monitor("--retune fire 157200000", "hilltop", &[]),
        report(
            "outside passband: fire\n\
             -72.98 dBm on fire at 157200000 Hz: -1 sheriff +1 roads +1 taxi\n\
             -90.00 dBm on fire at 157200000 Hz: -1 roads +2 taxi\n\
             -124.00 dBm on fire at 157200000 Hz: -2 sheriff +3 roads\n"
        )
    );
}

// Sheriff is on the passband's lower edge, and the channel's center is 1 Hz below it.
#[test]
fn both_warnings_come_between_overloads_and_products() {
    let changes = [
        (": 65}", ": 50}"),
        ("153000000", "155010000"),
        ("154280000", "155009999"),
    ];
    let folder = hilltop_with("both_warnings", &changes);
    assert_eq!(
        monitor("", &folder, &[]),
        report(
            "overload: sheriff reaches fire at 0.00 dBm\n\
             on channel: sheriff reaches fire at 0.00 dBm\n\
             outside passband: fire\n\
             -52.00 dBm on fire at 155010000 Hz: +2 roads -1 taxi\n\
             -62.46 dBm on fire at 155010000 Hz: +2 sheriff -2 roads +1 taxi\n"
        )
    );
    assert_eq!(
        monitor("--plan 200000 25 0", &folder, &["sheriff"]),
        report(
            "fire: overloads 1, harmful 0\n  \
               on channel: sheriff reaches fire at 0.00 dBm\n  \
               outside passband: fire\n  \
               stuck\n"
        )
    );
}

#[test]
fn each_receivers_plan_has_just_its_own_warnings() {
    let folder = hilltop_with("three_receivers", &[]);
    add_copy_of_fire(&folder, "ambulance", 156_470_000);
    add_copy_of_fire(&folder, "works", 460_000_000);
    assert_eq!(
        monitor("--plan 200000 25 8", &folder, &[]),
        report(
            "ambulance: overloads 0, harmful 1\n  \
               on channel: taxi reaches ambulance at -26.00 dBm\n  \
               notch 155740000 Hz (roads): overloads 0, harmful 0\n  \
               stuck\n\
             fire: overloads 0, harmful 2\n  \
               notch 155010000 Hz (sheriff): overloads 0, harmful 2\n  \
               notch 155010000 Hz (sheriff): overloads 0, harmful 0\n  \
               clear\n\
             works: overloads 0, harmful 0\n  \
               outside passband: works\n  \
               stuck\n"
        )
    );
}
