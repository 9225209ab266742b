//! Writes site files, and the folders that hold them.

use std::fs;
use std::path::{Path, PathBuf};

/// Tests run side by side, so each needs a name of its own.
pub fn empty_folder(name: &str) -> PathBuf {
    let folder = PathBuf::from(env!("CARGO_TARGET_TMPDIR")).join(name);
    if folder.exists() {
        fs::remove_dir_all(&folder).unwrap();
    }
    fs::create_dir_all(&folder).unwrap();
    folder
}

/// Copies the sample site, and changes each `(before, after)` in its files.
pub fn hilltop_with(name: &str, changes: &[(&str, &str)]) -> PathBuf {
    let folder = empty_folder(name);
    for file in ["county.json", "tenants.json"] {
        let mut text = fs::read_to_string(Path::new("hilltop").join(file)).unwrap();
        for (before, after) in changes {
            text = text.replace(before, after);
        }
        fs::write(folder.join(file), text).unwrap();
    }
    folder
}

/// A site file's three lists, with each entry as JSON.
#[derive(Default)]
pub struct SiteFile {
    transmitters: Vec<String>,
    receivers: Vec<String>,
    couplings: Vec<String>,
}

impl SiteFile {
    pub fn transmitter(&mut self, name: &str, antenna: &str, hertz: i64, dbm: i64) -> &mut Self {
        self.transmitters.push(format!(
            r#"{{"name": "{name}", "antenna": "{antenna}",
                 "frequency_hz": {hertz}, "power_dbm": {dbm}}}"#
        ));
        self
    }

    /// Every receiver is on the antenna "top". `optional` has any other fields, as JSON.
    pub fn receiver(
        &mut self,
        name: &str,
        (channel_hz, bandwidth_hz): (i64, i64),
        (low_hz, high_hz): (i64, i64),
        optional: &[&str],
    ) -> &mut Self {
        let required = format!(
            r#""name": "{name}", "antenna": "top",
               "channel_hz": {channel_hz}, "bandwidth_hz": {bandwidth_hz},
               "preselector": {{"low_hz": {low_hz}, "high_hz": {high_hz}}}"#
        );
        let fields = [&[required.as_str()], optional].concat().join(", ");
        self.receivers.push(format!("{{{fields}}}"));
        self
    }

    /// Couples an antenna to the receivers'.
    pub fn coupling(&mut self, antenna: &str, isolation_db: i64) -> &mut Self {
        self.couplings.push(format!(
            r#"{{"antennas": ["{antenna}", "top"], "isolation_db": {isolation_db}}}"#
        ));
        self
    }

    pub fn write(&self, path: impl AsRef<Path>) {
        let text = format!(
            r#"{{"transmitters": [{}], "receivers": [{}], "couplings": [{}]}}"#,
            self.transmitters.join(", "),
            self.receivers.join(", "),
            self.couplings.join(", ")
        );
        fs::write(path, text).unwrap();
    }
}

/// A receiver's `notches` field, for notches of one width and depth.
pub fn notches(centers: &[i64], width_hz: i64, depth_db: f64) -> String {
    let notches = Vec::from_iter(centers.iter().map(|center| {
        format!(r#"{{"frequency_hz": {center}, "width_hz": {width_hz}, "depth_db": {depth_db}}}"#)
    }));
    format!(r#""notches": [{}]"#, notches.join(", "))
}

/// Copies the sample site, and gives fire a notch at each center, 200 kHz wide and 25 dB deep.
pub fn notched_hilltop(name: &str, centers: &[i64]) -> PathBuf {
    let fields = notches(centers, 200_000, 25.0) + r#", "preselector""#;
    hilltop_with(name, &[(r#""preselector""#, &fields)])
}

/// Adds a copy of the sample site's fire to a folder, with another name and this channel.
pub fn add_copy_of_fire(folder: &Path, name: &str, channel_hz: i64) {
    SiteFile::default()
        .receiver(name, (channel_hz, 12_500), (153_000_000, 157_000_000), &[])
        .write(folder.join(format!("{name}.json")));
}
