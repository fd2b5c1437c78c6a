// How a command ends: what it prints, and its exit code.
import io
import ./chain { Break }
import ./events { Event, Loss, Operator }
import ./faults { CannotInject }
import ./page { PageNumber }
import ./rows { BadRow }
import ./store { InTheWay, RefusedLog, StoreError }

pub const exit_no_such_key: u8 = 1
pub const exit_failed: u8 = 2
pub const exit_data_lost: u8 = 3

// The output is printed once the store is closed, so that a slow reader holds nobody up.
pub data Outcome { output: List<u8> = [], exit_code: u8 = 0 }

pub data NoSuchPage { number: PageNumber }

pub data StandardError {}

pub StandardError is Operator {
  fn tell(self, event: Event) { complain("{event}") }
}

pub fn complain(message: Str) { io.print_error("pagemend: {message}") }

// Runs a command, prints its output or why it failed, and returns the exit code.
pub fn report(
  command: fn() -> Outcome fails Loss | StoreError | Break | InTheWay | RefusedLog | BadRow | NoSuchPage | CannotInject | io.Error,
) -> u8 {
  outcome = command() catch e {
    return match e {
      Loss(loss) => stop(exit_data_lost, "{loss}")
      StoreError(problem) if problem.may_mean_loss => stop(exit_data_lost, problem.message)
      StoreError(problem) => stop(exit_failed, problem.message)
      Break(broken) => stop(exit_failed, "page {broken.number}'s chain is broken: {broken}")
      InTheWay(obstacles) => stop(exit_failed, "{obstacles}")
      RefusedLog(problem) => stop(exit_failed, "{problem}")
      BadRow(problem) => stop(exit_failed, "{problem}")
      NoSuchPage(missing) => stop(exit_failed, "there's no page {missing.number}")
      CannotInject(problem) => stop(exit_failed, problem.message)
      io.Error(problem) => stop(exit_failed, problem.unquoted())
    }
  }

  // Even printing nothing can fail, and an append that's saved mustn't seem to need repeating.
  if outcome.output.is_empty() { return outcome.exit_code }
  io.with_stdout(add => add(outcome.output)) catch e { return stop(exit_failed, e.unquoted()) }
  outcome.exit_code
}

fn stop(exit_code: u8, message: Str) -> u8 {
  complain(message)
  exit_code
}
