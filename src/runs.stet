// The one way in which a saved run is moved on.
import error
import server/private_rows { Private }
import server/saved_state { Tx }
import ./access { Viewer }
import ./changes
import ./full_log
import ./log { Entry }
import ./progress { Command, Refusal }
import ./state { State }

// Saves what a command does together with its entries in the log.
pub fn apply(edit state: State, viewer: Viewer, command: Command, edit tx: Tx) {
  // What's saved is what this command made of the run, and it was the viewer's to send.
  claim if succeeds {
    run = viewer.run()
    (old state).saved_plan(run) is some(plan)
      and (old state).saved_progress(run) is some(was)
      and state.saved_progress(run) is some(next)
      and was.after(plan, command, old tx.now) == next
      and changes.may_send(viewer.crew, viewer.member, command)
      and changes.is_own_doing(viewer.crew, viewer.member, was, next)
      and (not was.is_covered(plan) or next.is_covered(plan))
      and if command is :withdraw_post(number) { next.escorts.get(number)?.stage == :in_front }
  }

  claim if succeeds {
    state.progress.differs_only_at(old state.progress, viewer.run())
  }

  claim every key: (Text, Int) {
    (old state.entries).row(key) is none or state.entries.row(key) == (old state.entries).row(key)
  }

  claim identical(state.crews, old state.crews) and identical(state.plans, old state.plans)

  viewer.permit(command)
  now = tx.now
  (run, plan, before) = (viewer.run(), viewer.plan(state), viewer.progress(state))
  var timing = viewer.timing(state)
  after = before.after(plan, command, now) catch refusal { fail refused(refusal) }

  if not full_log.has_room(state.entries.count_under(run), plan, before, command) {
    fail error.conflict("this run's log is full", code: "log_full")
  }

  if full_log.is_urgent(plan, before, command) { tx.allow_when_full() }

  last = state.entries.get((run, state.entries.count_under(run) - 1))
  logged_at = if last is some(stored) { viewer.entry(stored).at } else { now }
  for event in timing.record(plan, before, command, after, logged_at, now) {
    entry = Entry { at: now, by: viewer.name(), event }
    state.entries.insert((run, state.entries.count_under(run)), Private(run, entry))
  }

  state.save_progress(run, after)
  state.timings.put(run, Private(run, timing))
}

pub fn refused(refusal: Refusal) -> error.Error {
  reason: error.Sentence = match refusal {
    :out_of_turn => "that report doesn't follow from your order"
    :not_released => "the truck hasn't been released, or its release has lapsed"
    :truck_is_held => "the truck is being held"
    :not_in_bay => "the truck isn't waiting in a bay"
    :truck_in_junction => "the truck has been told to enter a junction, and hasn't cleared it"
    :run_is_over => "the run is over"
    :no_such_point => "a delay is on the way to one of the route's points, after the first"
    :wrong_headroom =>
      "give headroom_cm when you clear a bridge or correct its height, and only then"
    :needs_key =>
      "the bridge was corrected to too low, so send this height with a new idempotency-key header"
  }

  error.new(
    if refusal is :wrong_headroom | :no_such_point { 400 } else { 409 },
    reason,
    code: "{refusal}",
  )
}
