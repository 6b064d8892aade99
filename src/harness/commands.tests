// Runs the shipper's commands on the simulated machine.
import sim
import unix
import server/scenarios { CommandResult, peer_address, run_command, start_command }
import ./tables { FileRow, ReportRow, StatusRow, parse_files, parse_status, reported }

pub fn arguments() -> Text {
  "--config limits --spool spool --state state --collector {peer_address("collector")}"
}

pub const status_arguments = "--config limits --spool spool --state state --status"

pub fn ship() -> CommandResult { run_command("{arguments()} --once") }

// Returns acme's row in the report.
pub fn ship_acme(exit_code: Int = 0, error_has: Str = "") -> ReportRow {
  outcome = ship()
  expect outcome.exit_code == exit_code and outcome.stderr.contains(error_has)
  reported(outcome.stdout, "acme")
}

// A run's exit code, and how many lines it set aside for each tenant.
pub data SetAsideCounts { exit_code: Int, acme: Int, bolt: Int }

pub fn ship_and_count_set_aside() -> SetAsideCounts {
  outcome = ship()
  SetAsideCounts {
    exit_code: outcome.exit_code,
    acme: reported(outcome.stdout, "acme").set_aside,
    bolt: reported(outcome.stdout, "bolt").set_aside,
  }
}

pub fn refusal(command: Str) -> Text {
  outcome = run_command(command)
  expect outcome.exit_code == 2 and outcome.stdout == ""
  outcome.stderr
}

pub fn status_of(tenant: Str, exit_code: Int = 0) -> StatusRow {
  outcome = run_command(status_arguments)
  expect outcome.exit_code == exit_code
  parse_status(outcome.stdout, tenant)
}

pub fn file_rows() -> List<FileRow> {
  outcome = run_command("{status_arguments} --files")
  expect outcome.exit_code == 0
  parse_files(outcome.stdout)
}

// Tries each of a run's file operations in turn as the moment for `interrupt`. The run has to have
// fewer than `limit` of them, and at least `min_operations`. Returns what `run` did, and whether it
// was interrupted.
pub fn at_each_file_operation<R>(
  limit: Int,
  run: concurrent fn() -> R,
  interrupt: concurrent fn(),
  min_operations: Int = 1,
) -> (R, Bool) {
  operation = each(1..=limit)
  (outcome, interruption) = sim.pause_at_file_operation(operation, 1m, run, _ => interrupt())
  if operation <= min_operations { expect interruption is not none }
  if operation == limit { expect interruption is none }  // So no operation was left out.
  (outcome, interruption is not none)
}

// Runs --once, and tries each of its file operations in turn as the moment for this signal.
pub fn signal_at_each_file_operation(limit: Int, signal: unix.SignalKind) {
  shipper = start_command("{arguments()} --once")
  _ = at_each_file_operation(limit, () => shipper.wait_for_exit(1m), () => shipper.signal(signal))
}
