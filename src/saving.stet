// Every change to the office's state is saved through here.
import error
import tasks
import server/rules
import server/saved_state
import ./memory
import ./state { State, database }

// Returns once the change is on disk. The store stops a change that meets a damaged row as if it
// had panicked, so it runs by itself, and whoever asked for it only gets a failure.
pub inline fn change<T: Copy + Owned, E: Copy + Owned>(
  limits: tasks.Limits = tasks.Limits {},
  f: saved_state.Edit<State, T, E>,
) -> T {
  tasks.isolated(
    limits,
    () => database.change(rules.no_caller(), f),
  ) catch tasks.StopReport(report) {
    fail error_for(report)
  }
}

// An exchange's change may be any size, so it's stopped before it takes mail programs' memory.
pub inline fn change_for_exchange<T: Copy + Owned, E: Copy + Owned>(
  f: saved_state.Edit<State, T, E>,
) -> T {
  memory.with_room(room => change(tasks.Limits { memory: room }, f))
}

fn error_for(report: tasks.StopReport) -> error.Error {
  if report.code == tasks.damaged_row_code {
    return error.failed("saved rows can't be read because they're damaged", :damaged, :app)
  }

  error.other("a change was stopped: {report}")
}
