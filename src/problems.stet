// Logs what goes wrong for one tenant. A lasting problem is met each time that the tenant's task
// wakes, and is only logged again if it ends and comes back.
import io
import tasks

type Problem = file_error(Text) | no_room_to_set_aside

pub type Problems {
  tenant: Text,
  current: Set<Problem> = Set(),  // met since the task last woke
  earlier: Set<Problem> = Set(),  // met the time before
}

pub fn Problems.new(tenant: Str) -> Problems { Problems { tenant } }

// Begins a new count, in which the problems that were just met aren't logged again.
pub fn Problems.start_afresh(edit self) { @earlier = replace(edit @current, Set()) }

pub fn Problems.is_empty(self) -> Bool { @current.is_empty() }

pub fn Problems.note_error(edit self, error: io.Error) {
  // Stopping makes file calls fail, which isn't worth reporting.
  if tasks.is_canceled() { return }
  @log_once(:file_error("{error}"), "{error}")
}

pub fn Problems.note_failed_removal(edit self, name: Str, error: io.Error) {
  @log_once(:file_error("{error}"), "can't remove {name}: {error}")
}

pub fn Problems.note_line_waits(edit self, name: Str, limit: Int) {
  @log_once(
    :no_room_to_set_aside,
    "a line of {name} waits to be set aside, since it doesn't fit in max_set_aside_bytes ({limit})",
  )
}

fn Problems.log_once(edit self, problem: Problem, message: LogLine) {
  if @current.add(problem) and not @earlier.has(problem) { Log.line("{@tenant}: {message}") }
}
