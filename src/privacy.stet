// Proves that someone who isn't on a run's crew can't learn of it by looking up any run. Nothing
// calls this code.
import error
import server/http { SignedIn }
import ./driving
import ./lookups { LogPage, LogQuery, RunView, Timetable, TimetableQuery }
import ./order_view { OrderView }
import ./plan { Plan }
import ./state { State }

// Each GET under /runs/:id. Add a case for each new one.
pub type Get = run | plan | order | log(LogQuery) | timetable(TimetableQuery)

type Outcome =
  | run(RunView)
  | plan(Plan)
  | order(OrderView)
  | log(LogPage)
  | timetable(Timetable)
  | refused(error.Error)

fn reply_to(state: State, caller: SignedIn<Text>, id: Str, get: Get, now: Moment) -> Outcome {
  match get {
    :run => :run(lookups.view_for(state, caller, id, now))
    :plan => :plan(lookups.plan_for(state, caller, id))
    :order => :order(driving.order_for(state, caller, id, now))
    :log(query) => :log(lookups.log_for(state, caller, id, query))
    :timetable(query) => :timetable(lookups.timetable_for(state, caller, id, query, now))
  }
}

fn outcome_of(state: State, caller: SignedIn<Text>, id: Str, get: Get, now: Moment) -> Outcome {
  reply_to(state, caller, id, get, now) catch refusal { return :refused(refusal) }
}

// The reply or refusal is the same as if the hidden run didn't exist. That leaves out the log of
// another run, which is read by a walk that a proof can't follow.
pub fn hidden_run_changes_no_reply(
  edit state: State,
  caller: SignedIn<Text>,
  hidden: Str,
  id: Str,
  get: Get,
  now: Moment,
) -> ProofOnly<Bool> fails nothing {
  claim result

  // This doesn't call `Crew.includes`, or a mistake there would change the rule along with the
  // code.
  crew = state.crews.get(hidden) else return proof_only(true)
  is_on_crew = crew.planner == caller.id or crew.drivers.any(driver => driver.member == caller.id)
  if is_on_crew or (get is :log(_) and id != hidden) { return proof_only(true) }

  before = outcome_of(state, caller, id, get, now)
  state.remove_run(hidden, now)
  after = outcome_of(state, caller, id, get, now)
  proof_only(identical(before, after))
}
