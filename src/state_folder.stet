// What's kept between runs. Each file is replaced whole, so others can read it while a worker runs.
import bytes { Bytes }
import io
import ./issues { Fixes }
import ./ledger { Ledger }
import ./reports { Release }

pub type StateFolder { path: Path }

pub data StateError { message: Text }

// Fixes have a file of their own, so that one can be recorded while a worker holds the ledger.
data FixesFile { fixes: Fixes }

FixesFile is Bytes { is_saved = true }

pub fn StateFolder.at(path: Path) -> StateFolder { StateFolder { path } }

// Creates the folder if need be, and keeps other workers out of it until the result is dropped.
pub fn StateFolder.lock(self) -> io.Lock fails StateError {
  {
    io.make_folders(@path)
    io.lock("{@path}/lock", 0s)
  } catch e {
    fail StateError {
      message: if e.reason is :busy { "another intake is using {@path.display()}" } else { "{e}" },
    }
  }
}

// Returns none if nothing has been saved yet.
pub fn StateFolder.load_ledger(self) -> Ledger? fails StateError {
  saved = try @read("ledger")
  bytes.try_decode<Ledger>(saved) else fail @damaged("ledger")
}

// Takes the result of `Ledger.encode`. The caller has to hold the lock.
pub fn StateFolder.save_ledger(self, encoded: [u8]) { io.save("{@path}/ledger", encoded) }

pub fn StateFolder.load_fixes(self) -> Fixes fails StateError { @decode_fixes(@read("fixes")) }

// This replaces any earlier fix of the issue.
pub fn StateFolder.record_fix(self, issue_id: Str, release: Release) {
  io.update("{@path}/fixes", saved => {
    var fixes = @decode_fixes(saved)
    fixes[issue_id] = release
    bytes.encode(FixesFile { fixes })
  })
}

fn StateFolder.decode_fixes(self, saved: [u8]?) -> Fixes fails StateError {
  file = bytes.try_decode<FixesFile>(saved else return Map()) else fail @damaged("fixes")
  file.fixes
}

fn StateFolder.read(self, name: Str) -> List<u8>? fails StateError {
  io.read("{@path}/{name}") catch e {
    if e.reason is :missing { return none }
    fail StateError { message: "{e}" }
  }
}

fn StateFolder.damaged(self, name: Str) -> StateError {
  StateError { message: "{@path.display()}/{name} is damaged, or is from a later version" }
}
