//! Runs the small caller.

use std::ffi::OsStr;
use std::process::Command;

/// The exit code, the standard output and the standard error.
pub type Answer = (i32, String, String);

/// Runs `monitor [OPTIONS] FOLDER [KEYED...]`.
pub fn monitor(options: &str, folder: impl AsRef<OsStr>, keyed: &[&str]) -> Answer {
    let options = options.split_whitespace().map(OsStr::new);
    let keyed = keyed.iter().map(OsStr::new);
    monitor_with_args(options.chain([folder.as_ref()]).chain(keyed))
}

/// This is for a command line that's malformed.
pub fn monitor_with_args(args: impl IntoIterator<Item = impl AsRef<OsStr>>) -> Answer {
    let mut command = Command::new(env!("CARGO_BIN_EXE_monitor"));
    let output = command.args(args).output().unwrap();
    (
        output.status.code().unwrap(),
        String::from_utf8(output.stdout).unwrap(),
        String::from_utf8(output.stderr).unwrap(),
    )
}

pub fn report(lines: &str) -> Answer {
    (0, lines.into(), String::new())
}

pub fn refusal(message: &str) -> Answer {
    (1, String::new(), format!("monitor: {message}\n"))
}
