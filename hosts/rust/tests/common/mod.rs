//! What the tests share.

// Each test file is a crate of its own, and none of them uses all of this.
#![allow(dead_code)]

pub mod caller;
pub mod draws;
pub mod files;

use std::path::PathBuf;

use monitor::{DiskFolder, OnAir};
use stet_desense::stet::block_on;
use stet_desense::{load_site, Site};

pub fn load(folder: impl Into<PathBuf>) -> Site {
    block_on(load_site(&DiskFolder(folder.into()))).unwrap()
}

/// The sample site.
pub fn hilltop() -> Site {
    load("hilltop")
}

pub fn only(names: &[&str]) -> OnAir {
    OnAir::Only(names.iter().map(|name| name.to_string()).collect())
}
