// A crash report, and how one is read from a line of input.
import json { Json }

// A larger number is a later release.
pub type Release = Int where it >= 0

// It's written as text, such as "0x4010af", since many JSON writers round a 64-bit number.
pub data Address { value: u64 }

pub Address is Shown {
  fn text(self) -> Text { "0x{@value.hex(1)}" }
}

pub Address is FromText {
  misfit = "must be 0x and a hexadecimal number of at most 64 bits"

  fn read(text: Str) -> Address? {
    digits = try (text.strip_prefix("0x") else text.strip_prefix("0X"))
    Address { value: try digits.bytes.parse_digits_u64(16) }
  }
}

// All that's needed to find a report's issue. The address of the crash comes first, and then its
// callers.
pub data Stack { release: Release, addresses: List<Address> }

pub data Report { stack: Stack, details: Text? = none }

data ReportLine is Json { release: Release, addresses: List<Address>, details: json.RawJson? }

// Each sequence that isn't UTF-8 is read as U+FFFD, so that garbled details don't lose the crash.
pub fn parse(line: [u8]) -> Report {
  ReportLine { release, addresses, details } = match line.utf8() {
    some(text) => json.decode<ReportLine>(text)
    none => json.decode<ReportLine>(line.utf8_lossy())  // Only these lines are copied.
  }

  Report { stack: Stack { release, addresses }, details: details_text(details) }
}

// Details that aren't a string are kept as their JSON, so that they never cost a report its count.
fn details_text(details: json.RawJson?) -> Text? {
  raw = try details
  if raw.text() == "null" { return none }
  raw.decode<Text>() catch _ { raw.json() }
}
