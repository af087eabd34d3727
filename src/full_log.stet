// Which commands a run still takes once its log is full, or the server is short of room.
import ./plan { Plan }
import ./progress { Command, Progress }

// The longest route, with every escort at every junction, makes about 45,000.
pub const max_entries = 50_000

// Whether a log with this many entries takes the command.
pub fn has_room(entries: Int, plan: Plan, progress: Progress, command: Command) -> Bool {
  claim if entries < max_entries or command is :cancel(_) | :withdraw_post(_) { result }

  // The truck only sets off while a hold or a delay could still stop it. From then on, there's as
  // much room again for the reports that get it to the next bay.
  spec is_in_bay = plan.route.get(progress.point)?.kind == :bay and progress.stage is not :driving
  claim if result and is_in_bay and command is :report(:truck, _) { entries < max_entries }
  claim if not is_in_bay and command is :report(_, _) and entries < 2 * max_entries { result }

  // No log is too full to hear that the truck stayed out, or that a bridge is too low after all.
  claim if not is_in_bay and command is :report(:truck, report) and report.status is :stayed_out {
    result
  }

  claim if command is :report(:escort(_), report) and report.headroom_cm is some(cm) {
    if cm <= plan.load_height_cm and progress.fits_under(report.point) { result }
  }

  if entries < max_entries { return true }

  is_urgent(plan, progress, command)
    and (entries < 2 * max_entries or not can_repeat(plan, progress, command))
}

// A report that can be taken back could be made again without end, and the log would have no limit.
// The one that takes it back is never counted here, since the truck's safety may depend on it.
fn can_repeat(plan: Plan, progress: Progress, command: Command) -> Bool {
  :report(vehicle, report) = command else return false
  if vehicle is :truck {
    return report.status is :reached and progress.stayed_out_of == report.point
  }

  cm = report.headroom_cm else return report.status is :reached
  cm > plan.load_height_cm or not progress.fits_under(report.point)
}

// Whether a truck that's on the road may need this command, to get to a bay or to be stopped.
pub fn is_urgent(plan: Plan, progress: Progress, command: Command) -> Bool {
  match command {
    :report(:truck, _) => not progress.is_in_bay(plan)
    :report(:escort(_), _) | :cancel(_) | :withdraw_post(_) => true
    :ask_release | :delay(_, _) | :hold(_) | :lift_hold => false
  }
}
