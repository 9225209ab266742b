mod common;

use common::caller::monitor_with_args;

#[test]
fn bad_or_missing_values_get_the_usage_message() {
    let usage = "usage: monitor [--retune RECEIVER CHANNEL_HZ] \
                 [--plan WIDTH_HZ DEPTH_DB MOST] FOLDER [KEYED...]\n";
    for line in [
        "",
        "--plan",
        "--plan hilltop",
        "--plan 200000 25 hilltop",
        "--plan 200000 25 8",
        "--plan 200000 25 101 hilltop",
        "--plan 200000 25 101 missing",
        "--plan 200000 25 101 hilltop sherif",
        "--plan 200000 25 -1 hilltop",
        "--plan 200000 25 1.5 hilltop",
        "--plan 200000 0 8 hilltop",
        "--plan 200000 NaN 8 hilltop",
        "--plan 200000 inf 8 hilltop",
        "--plan 0 25 8 hilltop",
        "--plan 200000.0 25 8 hilltop",
        "--plan 99999999999999999999 25 8 hilltop",
        "--retune",
        "--retune fire",
        "--retune fire hilltop",
        "--retune 153550000 hilltop",
        "--retune fire 153550000",
        "--retune fire 0 hilltop",
        "--retune fire -1 hilltop",
        "--retune fire 153.55 hilltop",
        "--retune fire 153550000.0 hilltop",
        "--retune fire 3000000000001 hilltop",
        "--retune fire 99999999999999999999 hilltop",
        "--retune fire 0 missing",
        "--retune fire 3000000000001 missing",
        "--retune fier 0 hilltop",
        "--retune --plan 200000 25 8 hilltop",
        "--retune fire --plan 200000 25 8 hilltop",
        "--retune fier 153550000 --plan 200000 25 101 hilltop",
        "--retune fire 153550000 --retune fire 157200000 hilltop",
        "--plan 200000 25 8 --retune fire 153550000 hilltop",
    ] {
        let answer = monitor_with_args(line.split_whitespace());
        assert_eq!(answer, (2, String::new(), usage.into()), "{line}");
    }
}
