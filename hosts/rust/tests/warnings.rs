//! What the small caller tells an engineer whose site or command isn't right.

use std::fs;
use std::path::{Path, PathBuf};
use std::process::Command;

/// Copies the sample site, and changes each `(before, after)` in its files.
fn hilltop_with(name: &str, changes: &[(&str, &str)]) -> PathBuf {
    let folder = PathBuf::from(env!("CARGO_TARGET_TMPDIR")).join(name);
    fs::create_dir_all(&folder).unwrap();
    for file in ["county.json", "tenants.json"] {
        let mut text = fs::read_to_string(Path::new("hilltop").join(file)).unwrap();
        for (before, after) in changes {
            text = text.replace(before, after);
        }
        fs::write(folder.join(file), text).unwrap();
    }
    folder
}

/// Returns the exit code, the standard output and the standard error.
fn monitor(folder: &Path, keyed: &[&str]) -> (i32, String, String) {
    let mut monitor = Command::new(env!("CARGO_BIN_EXE_monitor"));
    let output = monitor.arg(folder).args(keyed).output().unwrap();
    (
        output.status.code().unwrap(),
        String::from_utf8(output.stdout).unwrap(),
        String::from_utf8(output.stderr).unwrap(),
    )
}

fn report(lines: &str) -> (i32, String, String) {
    (0, lines.into(), String::new())
}

#[test]
fn overloads_are_printed_before_products_and_without_any() {
    let folder = hilltop_with("overloaded", &[(": 65}", ": 30}"), (": 70}", ": 30}")]);
    assert_eq!(
        monitor(&folder, &["sheriff"]),
        report("overload: sheriff reaches fire at 20.00 dBm\n")
    );
    assert_eq!(monitor(&folder, &["pager"]), report(""));
    assert_eq!(
        monitor(&folder, &[]),
        report(
            "overload: sheriff reaches fire at 20.00 dBm\n\
             overload: roads reaches fire at 17.00 dBm\n\
             overload: taxi reaches fire at 14.00 dBm\n\
             39.00 dBm on fire at 154280000 Hz: +3 roads -2 taxi\n\
             37.02 dBm on fire at 154280000 Hz: +1 sheriff +1 roads -1 taxi\n\
             37.00 dBm on fire at 154280000 Hz: +2 sheriff -1 roads\n"
        )
    );
}

fn refusal(message: &str) -> (i32, String, String) {
    (1, String::new(), format!("monitor: {message}\n"))
}

#[test]
fn a_site_whose_receivers_are_in_a_file_that_is_not_read_is_refused() {
    let folder = hilltop_with("renamed", &[]);
    fs::rename(folder.join("county.json"), folder.join("county.json.txt")).unwrap();
    assert_eq!(
        monitor(&folder, &[]),
        refusal("the site files have no receivers")
    );
}

#[test]
fn misspelled_carriers_are_named() {
    assert_eq!(
        monitor(Path::new("hilltop"), &["sherif", "roads", "taxy"]),
        refusal(r#"these transmitter names aren't in the site files: "sherif", "taxy""#)
    );
}

// The strangers are blank, in another case, a receiver, an antenna, and two names run together.
#[test]
fn any_mix_of_names_gets_a_report_or_is_told_of_just_its_strangers() {
    let known = ["pager", "roads"];
    let strangers = ["", "Sheriff", "fire", "north", "roads, taxi"];
    let chosen = |names: &[&'static str], bits: usize| -> Vec<&str> {
        let positions = (0..names.len()).filter(|at| bits >> at & 1 == 1);
        positions.map(|at| names[at]).collect()
    };

    for bits in 0..1 << (known.len() + strangers.len()) {
        let wrong = chosen(&strangers, bits >> known.len());
        let keyed = [&wrong[..], &chosen(&known, bits), &wrong].concat();
        let (code, printed, complaint) = monitor(Path::new("hilltop"), &keyed);
        let quoted: Vec<&str> = complaint.split('"').skip(1).step_by(2).collect();
        assert_eq!(quoted, wrong, "{complaint}");
        if wrong.is_empty() {
            assert_eq!((code, complaint.as_str()), (0, ""));
        } else {
            assert_eq!((code, printed.as_str()), (1, ""));
        }
    }
}
