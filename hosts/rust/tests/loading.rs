use std::future::Future;
use std::path::PathBuf;
use std::pin::pin;
use std::task::{Context, Waker};
use std::{fs, process};

use monitor::DiskFolder;
use stet_desense::stet::{block_on, BoxError, Error};
use stet_desense::{load_site, LoadError, SiteFolder, SiteFolderList, SiteFolderRead};

fn empty_folder(name: &str) -> PathBuf {
    let folder = PathBuf::from(env!("CARGO_TARGET_TMPDIR")).join(name);
    if folder.exists() {
        fs::remove_dir_all(&folder).unwrap();
    }
    fs::create_dir_all(&folder).unwrap();
    folder
}

fn failure(folder: PathBuf) -> LoadError {
    match block_on(load_site(&DiskFolder(folder))) {
        Err(Error::Failed(failure)) => failure,
        other => panic!("expected a failure, and got {other:?}"),
    }
}

#[test]
fn a_bad_folder_says_what_is_wrong() {
    let folder = empty_folder("bad");
    assert!(matches!(
        failure(folder.join("missing")),
        LoadError::UnreadableFolder { .. }
    ));
    assert_eq!(failure(folder.clone()), LoadError::NoSiteFiles);

    fs::write(folder.join("a.json"), r#"{"transmiters": []}"#).unwrap();
    assert_eq!(
        failure(folder).to_string(),
        "a.json: line 1: transmiters isn't allowed here. Did you mean transmitters?"
    );
}

/// Lists one file at once, so that a load's first wait is for that file.
struct OneFile(DiskFolder);

impl SiteFolder for OneFile {
    async fn list(&self) -> Result<SiteFolderList, BoxError> {
        Ok(SiteFolderList::Ok(vec!["slow.json".into()]))
    }

    async fn read(&self, name: String) -> Result<SiteFolderRead, BoxError> {
        self.0.read(name).await
    }
}

// The file is a pipe that only this thread writes to, so a load that blocked would never end.
#[test]
fn the_event_loop_runs_while_a_read_is_stuck() {
    let folder = empty_folder("slow");
    let pipe = folder.join("slow.json");
    let made = process::Command::new("mkfifo").arg(&pipe).status();
    assert!(made.unwrap().success());

    let folder = OneFile(DiskFolder(folder));
    let mut loading = pin!(load_site(&folder));
    let mut context = Context::from_waker(Waker::noop());
    for _ in 0..100 {
        assert!(loading.as_mut().poll(&mut context).is_pending());
    }

    block_on(load_site(&DiskFolder("hilltop".into()))).unwrap();
    fs::write(pipe, "{}").unwrap();
    block_on(loading).unwrap();
}

struct Unresponsive;

impl SiteFolder for Unresponsive {
    async fn list(&self) -> Result<SiteFolderList, BoxError> {
        std::future::pending().await
    }

    async fn read(&self, _name: String) -> Result<SiteFolderRead, BoxError> {
        std::future::pending().await
    }
}

#[test]
fn a_load_can_be_given_up() {
    let mut loading = Box::pin(load_site(&Unresponsive));
    let mut context = Context::from_waker(Waker::noop());
    assert!(loading.as_mut().poll(&mut context).is_pending());
    drop(loading);
    block_on(load_site(&DiskFolder("hilltop".into()))).unwrap();
}
