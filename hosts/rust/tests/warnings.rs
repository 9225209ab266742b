//! What the small caller tells an engineer whose site or command isn't right, and what to add.

mod common;

use std::fs;

use common::caller::{monitor, monitor_with_args, refusal, report};
use common::files::{hilltop_with, notched_hilltop};

#[test]
fn overloads_are_printed_before_products_and_without_any() {
    let folder = hilltop_with("overloaded", &[(": 65}", ": 30}"), (": 70}", ": 30}")]);
    assert_eq!(
        monitor("", &folder, &["sheriff"]),
        report("overload: sheriff reaches fire at 20.00 dBm\n")
    );
    assert_eq!(monitor("", &folder, &["pager"]), report(""));
    assert_eq!(
        monitor("", &folder, &[]),
        report(
            "overload: sheriff reaches fire at 20.00 dBm\n\
             overload: roads reaches fire at 17.00 dBm\n\
             overload: taxi reaches fire at 14.00 dBm\n\
             39.00 dBm on fire at 154280000 Hz: +3 roads -2 taxi\n\
             37.02 dBm on fire at 154280000 Hz: +1 sheriff +1 roads -1 taxi\n\
             37.00 dBm on fire at 154280000 Hz: +2 sheriff -1 roads\n"
        )
    );
}

#[test]
fn a_site_whose_receivers_are_in_a_file_that_is_not_read_is_refused() {
    let folder = hilltop_with("renamed", &[]);
    fs::rename(folder.join("county.json"), folder.join("county.json.txt")).unwrap();
    assert_eq!(
        monitor("", &folder, &[]),
        refusal("the site files have no receivers")
    );
}

#[test]
fn a_name_with_a_control_character_is_refused() {
    for (name, forged, place) in [
        ("taxi", r"a\nb", r#"tenants.json: "transmitters[0].name""#),
        ("fire", r"fi\tre", r#"county.json: "receivers[0].name""#),
        (
            "south",
            r"so\u001buth",
            r#"tenants.json: "transmitters[0].antenna""#,
        ),
    ] {
        assert_eq!(
            monitor("", &hilltop_with("forged", &[(name, forged)]), &[]),
            refusal(&format!("{place}: can't have a control character"))
        );
    }
}

#[test]
fn a_name_may_have_spaces_and_accents() {
    let (_, usual, _) = monitor("", "hilltop", &[]);
    assert_eq!(
        monitor(
            "",
            &hilltop_with("accented", &[("taxi", "taxi café 2")]),
            &[]
        ),
        report(&usual.replace("taxi", "taxi café 2"))
    );
}

#[test]
fn misspelled_carriers_are_named() {
    assert_eq!(
        monitor("", "hilltop", &["sherif", "roads", "taxy"]),
        refusal(r#"these transmitter names aren't in the site files: "sherif", "taxy""#)
    );
}

// The strangers are blank, in another case, a receiver, an antenna, and two names run together.
#[test]
fn any_mix_of_names_gets_a_report_or_is_told_of_just_its_strangers() {
    let known = ["pager", "roads"];
    let strangers = ["", "Sheriff", "fire", "north", "roads, taxi"];
    let chosen = |names: &[&'static str], bits: usize| -> Vec<&str> {
        let positions = (0..names.len()).filter(|at| bits >> at & 1 == 1);
        positions.map(|at| names[at]).collect()
    };

    for bits in 0..1 << (known.len() + strangers.len()) {
        let wrong = chosen(&strangers, bits >> known.len());
        let keyed = [&wrong[..], &chosen(&known, bits), &wrong].concat();
        let (code, printed, complaint) = monitor("", "hilltop", &keyed);
        let quoted: Vec<&str> = complaint.split('"').skip(1).step_by(2).collect();
        assert_eq!(quoted, wrong, "{complaint}");
        if wrong.is_empty() {
            assert_eq!((code, complaint.as_str()), (0, ""));
        } else {
            assert_eq!((code, printed.as_str()), (1, ""));
        }
    }
}

#[test]
fn a_plan_is_printed_in_place_of_the_report() {
    let lines = [
        "fire: overloads 0, harmful 2\n",
        "  notch 155010000 Hz (sheriff): overloads 0, harmful 2\n",
        "  notch 155010000 Hz (sheriff): overloads 0, harmful 0\n",
        "  clear\n",
    ];
    for options in [
        "--plan 200000 25 8",
        "--plan 200000 25 2",
        "--plan 200000 24.5 100",
    ] {
        assert_eq!(monitor(options, "hilltop", &[]), report(&lines.concat()));
    }
    assert_eq!(
        monitor("--plan 200000 25 1", "hilltop", &[]),
        report(&[lines[0], lines[1], "  needs more\n"].concat())
    );

    let notched = notched_hilltop("notched", &[155_010_000]);
    assert_eq!(
        monitor("--plan 200000 25 8", &notched, &[]),
        report(&[lines[0], lines[2], lines[3]].concat())
    );
}

#[test]
fn a_plan_counts_overloads_too() {
    let folder = hilltop_with("taxi_at_the_point", &[(": 70}", ": 44}")]);
    assert_eq!(
        monitor("--plan 200000 25 8", &folder, &[]),
        report(
            "fire: overloads 1, harmful 3\n  \
               notch 156470000 Hz (taxi): overloads 0, harmful 2\n  \
               notch 155010000 Hz (sheriff): overloads 0, harmful 2\n  \
               notch 155010000 Hz (sheriff): overloads 0, harmful 0\n  \
               clear\n"
        )
    );
}

#[test]
fn a_wide_cavity_names_each_carrier_that_it_covers_or_cannot_be_used() {
    assert_eq!(
        monitor("--plan 3000000 25 8", "hilltop", &[]),
        report(
            "fire: overloads 0, harmful 2\n  \
               notch 156470000 Hz (sheriff, roads, taxi): overloads 0, harmful 0\n  \
               clear\n"
        )
    );
    for options in ["--plan 3000000 25 8", "--plan 3000000 25 0"] {
        assert_eq!(
            monitor(options, "hilltop", &["sheriff", "roads"]),
            report("fire: overloads 0, harmful 1\n  stuck\n")
        );
    }
}

#[test]
fn a_plan_names_a_misspelled_carrier() {
    assert_eq!(
        monitor("--plan 200000 25 8", "hilltop", &["sherif"]),
        refusal(r#"these transmitter names aren't in the site files: "sherif""#)
    );
}

#[test]
fn a_retune_prints_the_second_sites_report_or_plan() {
    let lines = [
        "-76.00 dBm on fire at 153550000 Hz: +2 sheriff -1 taxi\n",
        "-121.00 dBm on fire at 153550000 Hz: +3 sheriff -2 roads\n",
        "-133.46 dBm on fire at 153550000 Hz: +1 sheriff +2 roads -2 taxi\n",
    ];
    assert_eq!(
        monitor("--retune fire 153550000", "hilltop", &[]),
        report(&lines.concat())
    );
    assert_eq!(
        monitor("--retune fire 153550000", "hilltop", &["sheriff", "roads"]),
        report(lines[1])
    );
    assert_eq!(
        monitor("--retune fire 153550000 --plan 200000 25 8", "hilltop", &[]),
        report(
            "fire: overloads 0, harmful 1\n  \
               notch 155010000 Hz (sheriff): overloads 0, harmful 0\n  \
               clear\n"
        )
    );
    for center in ["6251", "3000000000000"] {
        assert_eq!(
            monitor(&format!("--retune fire {center}"), "hilltop", &[]),
            report("outside passband: fire\n")
        );
    }
}

#[test]
fn a_carrier_on_the_channel_is_reported_up_to_the_channels_edge() {
    for center in [155_010_000, 155_016_250] {
        assert_eq!(
            monitor(
                &format!("--retune fire {center}"),
                "hilltop",
                &["sheriff", "roads"]
            ),
            report("on channel: sheriff reaches fire at -15.00 dBm\n")
        );
    }
    assert_eq!(
        monitor("--retune fire 155016251", "hilltop", &["sheriff", "roads"]),
        report("")
    );
    assert_eq!(
        monitor("--retune fire 155010000", "hilltop", &["roads", "taxi"]),
        report("-82.00 dBm on fire at 155010000 Hz: +2 roads -1 taxi\n")
    );
}

#[test]
fn a_plan_is_not_clear_while_a_carrier_is_on_the_channel() {
    let start = "fire: overloads 0, harmful 1\n  \
                   on channel: sheriff reaches fire at -15.00 dBm\n";
    assert_eq!(
        monitor("--retune fire 155010000 --plan 200000 25 8", "hilltop", &[]),
        report(&format!(
            "{start}  notch 155740000 Hz (roads): overloads 0, harmful 0\n  stuck\n"
        ))
    );
    assert_eq!(
        monitor("--retune fire 155010000 --plan 200000 25 0", "hilltop", &[]),
        report(&format!("{start}  needs more\n"))
    );
    assert_eq!(
        monitor(
            "--retune fire 155010000 --plan 200000 25 8",
            "hilltop",
            &["roads", "taxi"]
        ),
        report(
            "fire: overloads 0, harmful 1\n  \
               notch 155740000 Hz (roads): overloads 0, harmful 0\n  \
               clear\n"
        )
    );
}

#[test]
fn a_carrier_on_the_channel_may_be_an_overload_too() {
    let folder = hilltop_with("on_channel_overload", &[(": 65}", ": 45}")]);
    assert_eq!(
        monitor("--retune fire 155010000", &folder, &["sheriff"]),
        report(
            "overload: sheriff reaches fire at 5.00 dBm\n\
             on channel: sheriff reaches fire at 5.00 dBm\n"
        )
    );
}

const UNHEARD_PLAN: &str = "fire: overloads 0, harmful 0\n  outside passband: fire\n  stuck\n";

#[test]
fn a_preselector_that_is_written_in_megahertz_gets_a_warning() {
    let folder = hilltop_with("megahertz", &[("153000000", "153"), ("157000000", "157")]);
    assert_eq!(
        monitor("", &folder, &[]),
        report("outside passband: fire\n")
    );
    assert_eq!(
        monitor("--plan 200000 25 8", &folder, &[]),
        report(UNHEARD_PLAN)
    );
}

#[test]
fn so_does_a_retune_past_the_passbands_edge() {
    assert_eq!(
        monitor("--retune fire 157000000", "hilltop", &[]),
        report("")
    );
    assert_eq!(
        monitor("--retune fire 157000000 --plan 200000 25 8", "hilltop", &[]),
        report("fire: overloads 0, harmful 0\n  clear\n")
    );
    for center in [157_000_001, 460_000_000] {
        assert_eq!(
            monitor(&format!("--retune fire {center}"), "hilltop", &[]),
            report("outside passband: fire\n")
        );
        assert_eq!(
            monitor(
                &format!("--retune fire {center} --plan 200000 25 8"),
                "hilltop",
                &[]
            ),
            report(UNHEARD_PLAN)
        );
    }

    // The pager is on this channel, but the preselector stops it.
    assert_eq!(
        monitor("--retune fire 157200000", "hilltop", &[]),
        report(
            "outside passband: fire\n\
             -72.98 dBm on fire at 157200000 Hz: -1 sheriff +1 roads +1 taxi\n\
             -90.00 dBm on fire at 157200000 Hz: -1 roads +2 taxi\n\
             -124.00 dBm on fire at 157200000 Hz: -2 sheriff +3 roads\n"
        )
    );
}

// Sheriff is on the passband's lower edge, and the channel's center is 1 Hz below it.
#[test]
fn both_warnings_come_between_overloads_and_products() {
    let changes = [
        (": 65}", ": 50}"),
        ("153000000", "155010000"),
        ("154280000", "155009999"),
    ];
    let folder = hilltop_with("both_warnings", &changes);
    assert_eq!(
        monitor("", &folder, &[]),
        report(
            "overload: sheriff reaches fire at 0.00 dBm\n\
             on channel: sheriff reaches fire at 0.00 dBm\n\
             outside passband: fire\n\
             -52.00 dBm on fire at 155010000 Hz: +2 roads -1 taxi\n\
             -62.46 dBm on fire at 155010000 Hz: +2 sheriff -2 roads +1 taxi\n"
        )
    );
    assert_eq!(
        monitor("--plan 200000 25 0", &folder, &["sheriff"]),
        report(
            "fire: overloads 1, harmful 0\n  \
               on channel: sheriff reaches fire at 0.00 dBm\n  \
               outside passband: fire\n  \
               stuck\n"
        )
    );
}

#[test]
fn a_refused_retune_says_why_and_nothing_else() {
    for (plan, keyed) in [
        ("", &[][..]),
        ("", &["sherif"]),
        ("--plan 200000 25 8", &[]),
    ] {
        for name in ["fier", "Fire", "sheriff"] {
            assert_eq!(
                monitor(
                    &format!("--retune {name} 153550000 {plan}"),
                    "hilltop",
                    keyed
                ),
                refusal(&format!("no receiver is named \"{name}\""))
            );
        }
        for center in [1, 6250] {
            assert_eq!(
                monitor(&format!("--retune fire {center} {plan}"), "hilltop", keyed),
                refusal("fire's channel would reach down to 0 Hz")
            );
        }
    }

    let notched = notched_hilltop("notch_in_the_way", &[153_600_000]);
    assert_eq!(
        monitor("--retune fire 153550000", &notched, &[]),
        refusal("the notch at 153600000 Hz would cover some of fire's channel")
    );
}

#[test]
fn bad_or_missing_values_get_the_usage_message() {
    let usage = "usage: monitor [--retune RECEIVER CHANNEL_HZ] \
                 [--plan WIDTH_HZ DEPTH_DB MOST] FOLDER [KEYED...]\n";
    for line in [
        "",
        "--plan",
        "--plan hilltop",
        "--plan 200000 25 hilltop",
        "--plan 200000 25 8",
        "--plan 200000 25 101 hilltop",
        "--plan 200000 25 101 missing",
        "--plan 200000 25 101 hilltop sherif",
        "--plan 200000 25 -1 hilltop",
        "--plan 200000 25 1.5 hilltop",
        "--plan 200000 0 8 hilltop",
        "--plan 200000 NaN 8 hilltop",
        "--plan 200000 inf 8 hilltop",
        "--plan 0 25 8 hilltop",
        "--plan 200000.0 25 8 hilltop",
        "--plan 99999999999999999999 25 8 hilltop",
        "--retune",
        "--retune fire",
        "--retune fire hilltop",
        "--retune 153550000 hilltop",
        "--retune fire 153550000",
        "--retune fire 0 hilltop",
        "--retune fire -1 hilltop",
        "--retune fire 153.55 hilltop",
        "--retune fire 153550000.0 hilltop",
        "--retune fire 3000000000001 hilltop",
        "--retune fire 99999999999999999999 hilltop",
        "--retune fire 0 missing",
        "--retune fire 3000000000001 missing",
        "--retune fier 0 hilltop",
        "--retune --plan 200000 25 8 hilltop",
        "--retune fire --plan 200000 25 8 hilltop",
        "--retune fier 153550000 --plan 200000 25 101 hilltop",
        "--retune fire 153550000 --retune fire 157200000 hilltop",
        "--plan 200000 25 8 --retune fire 153550000 hilltop",
    ] {
        let answer = monitor_with_args(line.split_whitespace());
        assert_eq!(answer, (2, String::new(), usage.into()), "{line}");
    }
}
