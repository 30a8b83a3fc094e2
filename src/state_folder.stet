// What's kept between runs. Each file is replaced whole, so others can read it while a worker runs.
import bytes
import io
import ./ledger { Ledger }

pub type StateFolder { path: Path }

pub data StateError { message: Text }

pub fn StateFolder.at(path: Path) -> StateFolder { StateFolder { path } }

// Creates the folder if need be, and keeps other workers out of it until the result is dropped.
pub fn StateFolder.lock(self) -> io.Lock fails StateError {
  {
    io.make_folders(@path)
    io.lock("{@path}/lock", 0s)
  } catch e {
    fail StateError {
      message: if e.reason is :busy { "another intake is using {@path.display()}" } else { "{e}" },
    }
  }
}

// Returns none if nothing has been saved yet.
pub fn StateFolder.load_ledger(self) -> Ledger? fails StateError {
  saved = io.read("{@path}/ledger") catch e {
    if e.reason is :missing { return none }
    fail StateError { message: "{e}" }
  }

  bytes.try_decode<Ledger>(saved) else fail @damaged("ledger")
}

// Takes the result of `Ledger.encode`. The caller has to hold the lock.
pub fn StateFolder.save_ledger(self, encoded: [u8]) { io.save("{@path}/ledger", encoded) }

fn StateFolder.damaged(self, name: Str) -> StateError {
  StateError { message: "{@path.display()}/{name} is damaged, or is from a later version" }
}
