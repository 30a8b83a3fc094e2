// Where the worker's tasks meet: the one Intake that they share, and the news that wakes them.
import tasks
import ./intake { Intake }

pub const table_wanted = tasks.Notify.new()
pub const fetch_ended = tasks.Notify.new()

pub shared port Desk = Intake {
  // For reading reports
  has_room,
  receive,
  // For seeking room
  want_for_unheld_report,
  is_crowded_out,
  cut_back_stalled,
  has_table_on_its_way,
  has_new_table_on_its_way,
  pause_ran_out,
  choose_urgent_tries,
  has_urgent_tries,
  end_urgency,
  // For fetching
  start_fetch,
  table_arrived,
  fetch_failed,
  // For saving
  snapshot,
  encode_ledger,
  revision,
}
