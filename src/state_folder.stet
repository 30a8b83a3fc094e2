// What's kept between runs. Each file is replaced whole, so others can read it while a worker runs.
import bytes { Bytes }
import io
import ./issues { Fixes }
import ./ledger { Ledger }
import ./merges { Merges }
import ./reports { Release }

// It's held open, so it stays the same folder even if another takes its name.
pub type StateFolder { path: Path, opened: io.Folder }

// A lock file can be removed, and a folder's own lock may not reach other machines, so it has both.
pub type LockedFolder { pub readonly folder: StateFolder, folder_lock: io.Lock, file_lock: io.Lock }

// A folder whose files have all been read, with its ledger and merges as they were then. Fixes and
// merges can only be changed through one, so no command changes a folder that `list` would refuse.
pub type CheckedFolder {
  folder: StateFolder,
  pub readonly ledger: Ledger,
  pub readonly merges: Merges,
}

pub data StateError { message: Text }

// Fixes have a file of their own, so that one can be recorded while a worker holds the ledger.
data FixesFile { fixes: Fixes }

FixesFile is Bytes { is_saved = true }

// So do merges, which lets them change without rewriting any issue or fix.
data MergesFile { merges: Merges }

MergesFile is Bytes { is_saved = true }

// A mistyped folder mustn't look like an app that never crashes.
fn nothing_saved() -> StateError {
  StateError { message: "no intake has saved anything in that folder" }
}

pub fn StateFolder.open(path: Path) -> StateFolder fails StateError {
  opened = io.Folder.open_to_read(path) catch e {
    fail if e.reason is :missing { nothing_saved() } else { StateError { message: "{e}" } }
  }

  StateFolder { path, opened }
}

// Creates the folder if need be, and keeps other workers out of it until the result is dropped.
pub fn LockedFolder.open(path: Path) -> LockedFolder fails StateError {
  {
    opened = io.Folder.open_or_create(path)
    folder_lock = opened.lock(0s)
    file_lock = io.lock("{path}/lock", 0s)
    LockedFolder { folder: StateFolder { path, opened }, folder_lock, file_lock }
  } catch e {
    fail StateError {
      message: if e.reason is :busy { "another intake is using {path.display()}" } else { "{e}" },
    }
  }
}

pub fn CheckedFolder.open(path: Path) -> CheckedFolder fails StateError {
  folder = StateFolder.open(path)
  ledger = folder.saved_ledger()
  _ = folder.load_fixes()  // A change reads its file again, but by a path that would follow a link.
  merges = folder.load_merges()
  CheckedFolder { folder, ledger, merges }
}

// Returns none if nothing has been saved yet.
pub fn StateFolder.load_ledger(self) -> Ledger? fails StateError {
  saved = try @read("ledger")
  bytes.try_decode<Ledger>(saved) else fail @damaged("ledger")
}

pub fn StateFolder.saved_ledger(self) -> Ledger fails StateError {
  @load_ledger() else fail nothing_saved()
}

// Takes the result of `Ledger.encode`.
pub fn LockedFolder.save_ledger(self, encoded: [u8]) { @folder.opened.save("ledger", encoded) }

pub fn StateFolder.load_fixes(self) -> Fixes fails StateError { @decode_fixes(@read("fixes")) }

// This replaces any earlier fix of the issue.
pub fn CheckedFolder.record_fix(self, issue_id: Str, release: Release) {
  io.update("{@folder.path}/fixes", saved => {
    var fixes = @folder.decode_fixes(saved)
    fixes[issue_id] = release
    bytes.encode(FixesFile { fixes })
  })
}

fn StateFolder.decode_fixes(self, saved: [u8]?) -> Fixes fails StateError {
  file = bytes.try_decode<FixesFile>(saved else return Map()) else fail @damaged("fixes")
  file.fixes
}

pub fn StateFolder.load_merges(self) -> Merges fails StateError { @decode_merges(@read("merges")) }

// Returns the change's answer. Changes take turns, so that each sees those before it, and nothing
// is saved for one that fails.
pub fn CheckedFolder.change_merges<E>(
  self,
  change: readonly fn(edit Merges) -> Text fails E,
) -> Text {
  // A change that's refused fails here, before any failure to write could hide that.
  var trial = copy @merges
  _ = change(edit trial)

  var answer = ""
  io.update("{@folder.path}/merges", saved => {
    var merges = @folder.decode_merges(saved)
    answer = change(edit merges)
    bytes.encode(MergesFile { merges })
  })

  answer
}

fn StateFolder.decode_merges(self, saved: [u8]?) -> Merges fails StateError {
  file = bytes.try_decode<MergesFile>(saved else return Set()) else fail @damaged("merges")
  file.merges
}

fn StateFolder.read(self, name: Str) -> List<u8>? fails StateError {
  @opened.read(name) catch e {
    if e.reason is :missing { return none }
    fail StateError { message: "{e}" }
  }
}

fn StateFolder.damaged(self, name: Str) -> StateError {
  StateError { message: "{@path.display()}/{name} is damaged, or is from a later version" }
}
