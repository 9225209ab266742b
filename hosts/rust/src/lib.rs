//! What a daemon gives the library. It needs no async runtime, and works with any.

use std::collections::BTreeSet;
use std::ffi::{OsStr, OsString};
use std::future::{poll_fn, Future};
use std::os::unix::ffi::{OsStrExt, OsStringExt};
use std::panic::{catch_unwind, resume_unwind, AssertUnwindSafe};
use std::path::PathBuf;
use std::sync::{Arc, Mutex};
use std::task::{Poll, Waker};
use std::{fs, io, thread};

use stet_desense::stet::BoxError;
use stet_desense::{Keying, SiteFolder, SiteFolderList, SiteFolderRead};

/// Runs blocking work on a thread of its own, as tokio's `spawn_blocking` does.
pub fn in_background<T: Send + 'static>(
    work: impl FnOnce() -> T + Send + 'static,
) -> impl Future<Output = T> {
    let shared = Arc::new(Mutex::new((None, None::<Waker>)));
    let for_worker = Arc::clone(&shared);
    thread::spawn(move || {
        let outcome = catch_unwind(AssertUnwindSafe(work));
        let waker = {
            let (slot, waker) = &mut *for_worker.lock().unwrap();
            *slot = Some(outcome);
            waker.take()
        };
        if let Some(waker) = waker {
            waker.wake();
        }
    });

    poll_fn(move |context| {
        let (slot, waker) = &mut *shared.lock().unwrap();
        match slot.take() {
            Some(outcome) => Poll::Ready(outcome.unwrap_or_else(|panic| resume_unwind(panic))),
            None => {
                *waker = Some(context.waker().clone());
                Poll::Pending
            }
        }
    })
}

/// A folder on disk, which is read off the event loop.
pub struct DiskFolder(pub PathBuf);

impl SiteFolder for DiskFolder {
    async fn list(&self) -> Result<SiteFolderList, BoxError> {
        let folder = self.0.clone();
        let names = in_background(move || {
            let mut names = Vec::new();
            for entry in fs::read_dir(folder)? {
                let entry = entry?;

                // Only a folder is left out. A broken link is listed, so that it fails the load.
                if !entry.path().is_dir() {
                    names.push(escape(&entry.file_name()));
                }
            }
            io::Result::Ok(names)
        });
        Ok(match names.await {
            Ok(names) => SiteFolderList::Ok(names),
            Err(error) => SiteFolderList::Failed(error.to_string()),
        })
    }

    async fn read(&self, name: String) -> Result<SiteFolderRead, BoxError> {
        let path = self
            .0
            .join(unescape(&name).ok_or("that name wasn't listed")?);
        Ok(match in_background(move || fs::read(path)).await {
            Ok(contents) => SiteFolderRead::Ok(contents),
            Err(error) => SiteFolderRead::Failed(error.to_string()),
        })
    }
}

/// The library takes names as text, but a file's may be any bytes. This writes each byte that isn't
/// UTF-8 as in `\xE9`, and a backslash too, so that no two files get the same name. It does the same
/// for a control character, since an error gives the name.
fn escape(name: &OsStr) -> String {
    let in_hex =
        |bytes: &[u8]| String::from_iter(bytes.iter().map(|byte| format!(r"\x{byte:02X}")));
    let mut text = String::new();
    for chunk in name.as_bytes().utf8_chunks() {
        for character in chunk.valid().chars() {
            if character == '\\' || character.is_control() {
                text += &in_hex(character.to_string().as_bytes());
            } else {
                text.push(character);
            }
        }
        text += &in_hex(chunk.invalid());
    }
    text
}

fn unescape(text: &str) -> Option<OsString> {
    let mut pieces = text.split(r"\x");
    let mut name = Vec::from(pieces.next()?);
    for piece in pieces {
        let (digits, rest) = piece.split_at_checked(2)?;
        name.push(u8::from_str_radix(digits, 16).ok()?);
        name.extend(rest.bytes());
    }
    Some(OsString::from_vec(name))
}

/// The transmitters that are on the air.
pub enum OnAir {
    /// The worst case, which is the one to plan filters for.
    All,
    Only(BTreeSet<String>),
}

impl Keying for OnAir {
    fn keyed(&self, known: BTreeSet<String>) -> Result<BTreeSet<String>, BoxError> {
        Ok(match self {
            OnAir::All => known,
            OnAir::Only(names) => names.clone(),
        })
    }
}
