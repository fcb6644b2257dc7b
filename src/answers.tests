// What a run of the command is expected to answer, for tests.
import server/scenarios { CommandResult }

pub fn refusal(exit_code: u8, message: Str) -> CommandResult {
  CommandResult { exit_code, stderr: "cast-days: {message}\n" }
}

pub fn too_long(first: Str, last: Str, days: Int) -> CommandResult {
  span = "from {first} to {last}, which is {days} days"
  refusal(1, "the calendar would run {span}, and the most is 1830")
}

// These two are what --list prints.
pub fn no_swap(total: Str, stderr: Str = "") -> CommandResult {
  CommandResult { stdout: "Now: {total}\nNo swap saves money\n", stderr }
}

pub fn one_swap(now: Str, dates: Str, saving: Str, after: Str, stderr: Str = "") -> CommandResult {
  stdout = "Now: {now}\n1. Swap {dates} to save {saving}\nAfter: {after}, saving {saving}\n"
  CommandResult { stdout, stderr }
}

// These two are what goes to standard error.
pub fn warned(warning: Str) -> Text { "cast-days: warning: {warning}\n" }

pub fn on_no_day(ids: [Str]) -> Text {
  ids.map(id => warned("scene {id} isn't on any day, so the costs leave it out")).join("")
}
