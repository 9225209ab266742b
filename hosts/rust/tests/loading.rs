mod common;

use std::collections::BTreeSet;
use std::ffi::OsStr;
use std::future::Future;
use std::os::unix::ffi::OsStrExt;
use std::os::unix::fs::symlink;
use std::path::{Path, PathBuf};
use std::pin::pin;
use std::sync::atomic::{AtomicUsize, Ordering};
use std::task::{Context, Waker};
use std::{fs, process};

use common::caller::{monitor, monitor_with_args, refusal, report};
use common::files::{empty_folder, hilltop_with, SiteFile};
use common::{hilltop, load};
use monitor::DiskFolder;
use stet_desense::stet::{block_on, BoxError, Error};
use stet_desense::{load_site, LoadError, SiteFolder, SiteFolderList, SiteFolderRead};

/// A site needs a receiver. This one's preselector passes none of the tests' transmitters.
fn write_receiver(path: impl AsRef<Path>) {
    SiteFile::default()
        .receiver("fire", (50, 2), (10, 90), &[])
        .write(path);
}

fn write_transmitter(path: impl AsRef<Path>, name: &str) {
    SiteFile::default()
        .transmitter(name, "mast", 150_000_000, 40)
        .write(path);
}

fn failure(folder: PathBuf) -> LoadError {
    match block_on(load_site(&DiskFolder(folder))) {
        Err(Error::Failed(failure)) => failure,
        other => panic!("expected a failure, and got {other:?}"),
    }
}

#[test]
fn a_bad_folder_says_what_is_wrong() {
    let folder = empty_folder("bad");
    assert!(matches!(
        failure(folder.join("missing")),
        LoadError::UnreadableFolder { .. }
    ));
    assert_eq!(failure(folder.clone()), LoadError::NoSiteFiles);

    fs::write(folder.join("a.json"), r#"{"transmiters": []}"#).unwrap();
    assert_eq!(
        failure(folder).to_string(),
        "a.json: line 1: transmiters isn't allowed here. Did you mean transmitters?"
    );
}

#[test]
fn a_subfolder_is_not_read_whatever_its_name() {
    let folder = empty_folder("nested");
    fs::create_dir(folder.join("old.json")).unwrap();
    fs::write(folder.join("old.json/a.json"), "not JSON").unwrap();
    symlink("old.json", folder.join("link.json")).unwrap();
    assert_eq!(failure(folder.clone()), LoadError::NoSiteFiles);

    write_receiver(folder.join("a.json"));
    load(folder);
}

// The library can only load what's listed, so the listing mustn't drop anything.
#[test]
fn every_file_of_a_large_folder_is_loaded() {
    let folder = empty_folder("large");
    write_receiver(folder.join("fire.json"));
    let mut names = BTreeSet::new();
    for at in 0..1500 {
        write_transmitter(folder.join(format!("{at}.json")), &format!("t{at}"));
        names.insert(format!("t{at}"));
    }
    assert_eq!(load(folder).transmitter_names().unwrap(), names);
}

#[test]
fn a_link_is_followed_and_a_broken_one_fails_the_load() {
    let folder = empty_folder("linked");
    fs::write(folder.join("a.json"), "{}").unwrap();
    symlink("target.txt", folder.join("b.json")).unwrap();
    assert!(matches!(
        failure(folder.clone()),
        LoadError::UnreadableFile { name, .. } if name == "b.json"
    ));

    fs::write(folder.join("target.txt"), "not JSON").unwrap();
    assert!(matches!(
        failure(folder),
        LoadError::InvalidFile { name, .. } if name == "b.json"
    ));
}

// These have each byte that a name may have, and the ways that a program might spell that byte.
#[test]
fn each_file_is_read_as_itself_whatever_is_in_its_name() {
    let mut stems = BTreeSet::from(["\u{FFFD}".as_bytes().to_vec()]);
    for byte in (1..=u8::MAX).filter(|&byte| byte != b'/') {
        stems.insert(vec![byte]);
        stems.insert(vec![b'\\', byte, 0xFF]);
        stems.insert(char::from(byte).to_string().into_bytes());
        stems.insert(format!("\\x{byte:02X}").into_bytes());
        stems.insert(format!("%{byte:02X}").into_bytes());
    }

    let folder = empty_folder("spelled");
    write_receiver(folder.join("fire.json"));
    let mut names = BTreeSet::new();
    for (at, stem) in stems.iter().enumerate() {
        let name = [b"a", &stem[..], b".json"].concat();
        write_transmitter(folder.join(OsStr::from_bytes(&name)), &format!("t{at}"));
        names.insert(format!("t{at}"));
    }
    assert_eq!(load(folder).transmitter_names().unwrap(), names);
}

// A tenant names the file too, and an error gives that name.
#[test]
fn no_control_character_in_a_files_name_gets_into_an_error() {
    for control in ('\x01'..='\x1F').chain('\x7F'..='\u{9F}') {
        let folder = empty_folder("controls");
        let file = folder.join(format!("a{control}b.json"));
        symlink("target.txt", &file).unwrap();
        let unreadable = failure(folder.clone()).to_string();
        fs::write(folder.join("target.txt"), "not JSON").unwrap();
        let invalid = failure(folder).to_string();

        let escaped: String = control
            .to_string()
            .bytes()
            .map(|byte| format!(r"\x{byte:02X}"))
            .collect();
        assert!(
            unreadable.starts_with(&format!("can't read a{escaped}b.json: ")),
            "{unreadable:?}"
        );
        assert!(
            invalid.starts_with(&format!("a{escaped}b.json: ")),
            "{invalid:?}"
        );
    }
}

#[test]
fn a_files_name_decides_whether_its_transmitters_are_in_the_site() {
    let renamed = |name: &str| {
        let folder = hilltop_with("tenants_renamed", &[]);
        fs::rename(folder.join("tenants.json"), folder.join(name)).unwrap();
        folder
    };
    assert_eq!(
        monitor("", renamed("TENANTS.JSON"), &[]),
        monitor("", "hilltop", &[])
    );

    for skipped in ["tenants.json.txt", ".tenants.json"] {
        let folder = renamed(skipped);
        assert_eq!(
            monitor("", &folder, &[]),
            report("-68.00 dBm on fire at 154280000 Hz: +2 sheriff -1 roads\n")
        );
        assert_eq!(
            monitor("", &folder, &["sheriff", "taxi"]),
            refusal(r#"these transmitter names aren't in the site files: "taxi""#)
        );
    }
}

#[test]
fn a_site_whose_receivers_are_in_a_file_that_is_not_read_is_refused() {
    let folder = hilltop_with("renamed", &[]);
    fs::rename(folder.join("county.json"), folder.join("county.json.txt")).unwrap();
    assert_eq!(
        monitor("", &folder, &[]),
        refusal("the site files have no receivers")
    );
}

#[test]
fn a_name_with_a_control_character_is_refused() {
    for (name, forged, place) in [
        ("taxi", r"a\nb", r#"tenants.json: "transmitters[0].name""#),
        ("fire", r"fi\tre", r#"county.json: "receivers[0].name""#),
        (
            "south",
            r"so\u001buth",
            r#"tenants.json: "transmitters[0].antenna""#,
        ),
    ] {
        assert_eq!(
            monitor("", &hilltop_with("forged", &[(name, forged)]), &[]),
            refusal(&format!("{place}: can't have a control character"))
        );
    }
}

#[test]
fn a_name_that_is_only_tabs_and_line_breaks_is_refused_as_blank() {
    assert_eq!(
        monitor("", hilltop_with("blank", &[("taxi", r"\t\n")]), &[]),
        refusal(r#"tenants.json: "transmitters[0].name": can't be blank"#)
    );
}

#[test]
fn a_name_may_have_spaces_and_accents() {
    let (_, usual, _) = monitor("", "hilltop", &[]);
    assert_eq!(
        monitor(
            "",
            &hilltop_with("accented", &[("taxi", "taxi café 2")]),
            &[]
        ),
        report(&usual.replace("taxi", "taxi café 2"))
    );
}

// An old archive or a file share may spell "café" in Latin-1.
#[test]
fn the_caller_reads_a_folder_and_a_file_whose_names_are_not_utf8() {
    let folder = empty_folder("latin1").join(OsStr::from_bytes(b"caf\xE9"));
    fs::create_dir(&folder).unwrap();
    fs::copy("hilltop/county.json", folder.join("county.json")).unwrap();
    let tenants = folder.join(OsStr::from_bytes(b"caf\xE9.json"));
    fs::copy("hilltop/tenants.json", tenants).unwrap();
    load(&folder);

    assert_eq!(monitor("", &folder, &[]), monitor("", "hilltop", &[]));

    // No transmitter can have such a name.
    let keyed = OsStr::from_bytes(b"caf\xE9");
    assert_eq!(monitor_with_args([folder.as_os_str(), keyed]).0, 2);
}

/// Makes a change just before one of a load's steps, of which the first listing is step 0.
struct Interrupted {
    folder: DiskFolder,
    change: fn(&Path),
    before_step: usize,
    steps: AtomicUsize,
}

impl Interrupted {
    fn new(folder: PathBuf, change: fn(&Path), before_step: usize) -> Self {
        Interrupted {
            folder: DiskFolder(folder),
            change,
            before_step,
            steps: AtomicUsize::new(0),
        }
    }

    fn step(&self) {
        if self.steps.fetch_add(1, Ordering::Relaxed) == self.before_step {
            (self.change)(&self.folder.0);
        }
    }
}

impl SiteFolder for Interrupted {
    async fn list(&self) -> Result<SiteFolderList, BoxError> {
        self.step();
        self.folder.list().await
    }

    async fn read(&self, name: String) -> Result<SiteFolderRead, BoxError> {
        self.step();
        self.folder.read(name).await
    }
}

/// Points a link at the folder `new` beside it, in one step.
fn point_at_new(link: &Path) {
    symlink("new", link.with_file_name("next")).unwrap();
    fs::rename(link.with_file_name("next"), link).unwrap();
}

// Both folders have the taxi, but the old a.json and the new b.json don't.
#[test]
fn a_folder_that_is_replaced_during_a_load_does_not_give_part_of_a_site() {
    let folder = empty_folder("replaced");
    for (version, with_taxi, empty) in [("old", "b.json", "a.json"), ("new", "a.json", "b.json")] {
        fs::create_dir(folder.join(version)).unwrap();
        write_transmitter(folder.join(version).join(with_taxi), "taxi");
        fs::write(folder.join(version).join(empty), "{}").unwrap();
        write_receiver(folder.join(version).join("fire.json"));
    }
    symlink("old", folder.join("current")).unwrap();

    // The link moves as soon as the first file has been read.
    let current = Interrupted::new(folder.join("current"), point_at_new, 2);
    let error = block_on(load_site(&current)).unwrap_err();
    assert_eq!(
        error.to_string(),
        "the site folder changed while it was being read"
    );

    let site = block_on(load_site(&current)).unwrap();
    assert_eq!(site.transmitter_names().unwrap(), ["taxi".into()].into());
}

#[test]
fn a_file_that_goes_away_during_a_load_is_a_change() {
    let changes: [fn(&Path); 3] = [
        |site| fs::rename(site.join("tenants.json"), site.join("renters.json")).unwrap(),
        |site| fs::remove_file(site.join("tenants.json")).unwrap(),
        point_at_new,
    ];
    for change in changes {
        for before_step in 1..=5 {
            let folder = empty_folder("interrupted");
            for (version, tenants) in [("old", "tenants.json"), ("new", "renters.json")] {
                let site = folder.join(version);
                fs::create_dir(&site).unwrap();
                fs::copy("hilltop/county.json", site.join("county.json")).unwrap();
                fs::copy("hilltop/tenants.json", site.join(tenants)).unwrap();
            }
            symlink("old", folder.join("current")).unwrap();

            let folder = Interrupted::new(folder.join("current"), change, before_step);
            let error = block_on(load_site(&folder)).unwrap_err();
            assert!(
                matches!(error, Error::Failed(LoadError::Changed)),
                "step {before_step}: {error}"
            );
            block_on(load_site(&folder)).unwrap();
        }
    }
}

#[test]
fn a_broken_link_in_a_folder_that_does_not_change_is_not_a_change() {
    let folder = hilltop_with("unchanged", &[]);
    symlink("nowhere", folder.join("x.json")).unwrap();
    assert_eq!(
        failure(folder).to_string(),
        "can't read x.json: No such file or directory (os error 2)"
    );
}

/// Lists one file at once, so that a load's first wait is for that file.
struct OneFile(DiskFolder);

impl SiteFolder for OneFile {
    async fn list(&self) -> Result<SiteFolderList, BoxError> {
        Ok(SiteFolderList::Ok(vec!["slow.json".into()]))
    }

    async fn read(&self, name: String) -> Result<SiteFolderRead, BoxError> {
        self.0.read(name).await
    }
}

// The file is a pipe that only this thread writes to, so a load that blocked would never end.
#[test]
fn the_event_loop_runs_while_a_read_is_stuck() {
    let folder = empty_folder("slow");
    let pipe = folder.join("slow.json");
    let made = process::Command::new("mkfifo").arg(&pipe).status();
    assert!(made.unwrap().success());

    let folder = OneFile(DiskFolder(folder));
    let mut loading = pin!(load_site(&folder));
    let mut context = Context::from_waker(Waker::noop());
    for _ in 0..100 {
        assert!(loading.as_mut().poll(&mut context).is_pending());
    }

    hilltop();
    write_receiver(&pipe);

    // The load reads the file a second time.
    fs::remove_file(&pipe).unwrap();
    write_receiver(&pipe);
    block_on(loading).unwrap();
}

struct Unresponsive;

impl SiteFolder for Unresponsive {
    async fn list(&self) -> Result<SiteFolderList, BoxError> {
        std::future::pending().await
    }

    async fn read(&self, _name: String) -> Result<SiteFolderRead, BoxError> {
        std::future::pending().await
    }
}

#[test]
fn a_load_can_be_given_up() {
    let mut loading = Box::pin(load_site(&Unresponsive));
    let mut context = Context::from_waker(Waker::noop());
    assert!(loading.as_mut().poll(&mut context).is_pending());
    drop(loading);
    hilltop();
}
