// A folder with a few issues to merge and fix, and their ids.
import ../../main { with_tool }
import ../../symbols { app, function }
import ./commands { summary_of_intake }
import ./fake_tables { upload }
import ./report_lines { report_line }

// Each id is named for its issue's functions.
pub const draw_main = "426432afb25caf4b"
pub const draw_save_main = "cff287f24cbe6468"
pub const draw_save_load_main = "6dcbed1e0a2d6c0d"
pub const draw_all_main = "005c8a5df33ed0ef"
pub const unknown_draw_main = "a6fa69f8a962929a"
pub const load_main = "5c6812e3cad44192"
pub const draw_merge = "m6781cd29ff814aa9"
pub const draw_save_merge = "m3e2a8f9b8e617731"

// The summary of the two issues, among the five, that `draw_merge` doesn't fit.
pub const other_two = "1 open drawAll<main, 1 open <unknown><draw<main"

// Gives releases 1 to 3 one table.
pub fn upload_five_functions() {
  entries = app + [function("load", 0x1300, 0x1400), function("drawAll", 0x1400, 0x1500)]
  for release in 1..=3 { upload(release, entries) }
}

// The scene begins with five issues, of which three begin with draw.
pub fn with_five_issues(scene: fn()) {
  upload_five_functions()
  with_tool(() => {
    _ = summary_of_intake(
      report_line(1, "0x1120 0x1008").repeat(3)
        + report_line(1, "0x1120 0x1208 0x1008", "b")
        + report_line(2, "0x1120 0x1208 0x1008")
        + report_line(1, "0x1120 0x1208 0x1308 0x1008", "c")
        + report_line(1, "0x1420 0x1008")
        + report_line(1, "0x7000 0x1108 0x1008")
    )
    scene()
  })
}
