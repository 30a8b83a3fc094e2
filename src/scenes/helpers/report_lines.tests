// The reports that tests send.
import json

// A report's line, with just these addresses.
pub fn report_line(release: Int, addresses: Str, details: Text? = none) -> Text {
  quoted = addresses.words().map(address => "\"{address}\"").join(",")
  last_field = if details is some(text) { ",\"details\":{json.encode(text)}" } else { "" }
  "\{\"release\":{release},\"addresses\":[{quoted}]{last_field}\}\n"
}

// The same in short, for the table that `table_json` gives the release. Each place is the last two
// digits of an address, so "10 01" is a crash in draw, called by main.
pub fn crash(release: Int, places: Str) -> Text {
  addresses = places.words().map(place => "0x{release}{place}").join(" ")
  report_line(release, addresses, "at {places}")
}

// 256 crashes in draw, each with a different stack.
pub fn flood(release: Int) -> Text {
  List.filled_by(256, n => crash(release, "1{(n / 16).hex(1)} {(1 + n % 16).hex(2)}")).join("")
}

// Different stacks that are all draw and main, in the table `app`.
pub fn draw_flood(release: Int, stacks: Size) -> Text {
  List
    .filled_by(stacks, n => {
      report_line(release, "0x{(0x1100 + n % 256).hex(4)} 0x{(0x1001 + n / 256).hex(4)}")
    })
    .join("")
}

// Both begin and end at addresses that are in none of `app`'s functions.
pub const crash_under_draw = report_line(1, "0x0 0x1120 0x1008 0x7f00")
pub const crash_under_save = report_line(2, "0x0 0x1220 0x1008 0x7f00")

// For generated inputs, so that they often name the same release or size.
pub type Few = Int where 1 <= it <= 3
