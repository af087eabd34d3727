// What a run's crew can look up, and the one way in which a run is moved on.
import error
import format
import json { Json }
import time
import server/http { Request, SignedIn }
import server/private_rows { Private }
import server/saved_state { Tx }
import server/verbs { Verbs }
import ./access { Viewer }
import ./changes
import ./crew { Crew }
import ./full_log
import ./log { Entry, Event, Leg }
import ./order_view { OrderView }
import ./plan { Plan }
import ./progress { Command, Progress, Refusal }
import ./state { State, database }
import ./timetable { Row }

pub fn add_routes(edit router: http.Router<Text>) {
  router.read("GET /runs", list)
  router.read("GET /runs/:id", show)
  router.read("GET /runs/:id/plan", show_plan)
  router.read("GET /runs/:id/log", show_log)
  router.read("GET /runs/:id/timetable", show_timetable)
}

pub type PageSize = Int where 1 <= it <= 200
data Paging is http.Query { from: Text = "", limit: PageSize = 50 }

// Anyone can name a driver, so the list says whose run each is.
data RunSummary is Json { id: Text, name: Text, planner: Text, vehicle: Text? }
data RunPage is Json { runs: List<RunSummary>, next: Text? }

fn list(caller: SignedIn<Text>, request: Request, paging: Paging) -> RunPage {
  database.read(request, state => {
    rows = state.crews.all_with_key(it => it.member, caller.id).reversed()
    page = rows.page(paging.from, paging.limit, (id, _) => id)
    runs = page.items.map(id => {
      viewer = access.viewer_for(state, caller, id)
      vehicle = viewer.vehicle().map(driven => driven.label())
      RunSummary { id, name: viewer.plan(state).name, planner: viewer.crew.planner_name, vehicle }
    })

    RunPage { runs, next: page.next }
  })
}

pub data VehicleView is Json { vehicle: Text, driver: Text?, order: OrderView, posts: List<Size>? }
pub type Status = active | arrived | canceled

pub data RunView is Json {
  name: Text,
  status: Status,
  is_held_by_planner: Bool,
  leg: Leg?,
  vehicles: List<VehicleView>,
}

fn show(caller: SignedIn<Text>, request: Request, id: Str) -> RunView {
  now = Clock.now()
  database.read(request, state => view_for(state, caller, id, now))
}

pub fn view_for(state: State, caller: SignedIn<Text>, id: Str, now: Moment) -> RunView {
  viewer = access.viewer_for(state, caller, id)
  view_of(viewer.crew, viewer.plan(state), viewer.progress(state), viewer.timing(state).leg, now)
}

fn view_of(people: Crew, plan: Plan, progress: Progress, leg: Leg?, now: Moment) -> RunView {
  orders = order_view.of_all(plan, progress, now)
  vehicles = crew.vehicles(plan.escorts).map(vehicle => VehicleView {
    vehicle: vehicle.label(),
    driver: people.driver_of(vehicle)?.name,
    order: orders[if vehicle is :escort(number) { number + 1 } else { 0 }],
    posts: if vehicle is :escort(number) { progress.escorts[number].posts } else { none },
  })

  status: Status = if progress.is_canceled {
    :canceled
  } else if progress.has_arrived(plan) {
    :arrived
  } else {
    :active
  }

  RunView {
    name: plan.name,
    status,
    is_held_by_planner: progress.is_held_by_planner,
    leg,
    vehicles,
  }
}

fn show_plan(caller: SignedIn<Text>, request: Request, id: Str) -> Plan {
  database.read(request, state => plan_for(state, caller, id))
}

pub fn plan_for(state: State, caller: SignedIn<Text>, id: Str) -> Plan {
  access.viewer_for(state, caller, id).plan(state)
}

pub data LogQuery is http.Query {
  event: List<log.Kind> = [],
  from: Text = "",
  limit: PageSize = 50,
}

pub data EntryView is Json { number: Int, at: Moment, by: Text, event: format.Flat<Event> }
pub data LogPage is Json { entries: List<EntryView>, next: Text? }

fn show_log(caller: SignedIn<Text>, request: Request, id: Str, query: LogQuery) -> LogPage {
  database.read(request, state => log_for(state, caller, id, query))
}

pub fn log_for(state: State, caller: SignedIn<Text>, id: Str, query: LogQuery) -> LogPage {
  viewer = access.viewer_for(state, caller, id)
  page = state.entries.all().under(id).page(query.from, query.limit, ((_, number), stored) => {
    Entry { at, by, event } = viewer.entry(stored)
    if not query.event.is_empty() and not query.event.has(event.event) { return none }
    some(EntryView { number, at, by, event: format.Flat(event) })
  })

  LogPage { entries: page.items, next: page.next }
}

pub data TimetableQuery { start: Text? = none }
pub TimetableQuery is http.Query { null_is_none = false }
pub data Timetable is Json { points: List<Row> }

fn show_timetable(
  caller: SignedIn<Text>,
  request: Request,
  id: Str,
  query: TimetableQuery,
) -> Timetable {
  now = Clock.now()
  database.read(request, state => timetable_for(state, caller, id, query, now))
}

pub fn timetable_for(
  state: State,
  caller: SignedIn<Text>,
  id: Str,
  query: TimetableQuery,
  now: Moment,
) -> Timetable {
  viewer = access.viewer_for(state, caller, id)
  timetable_of(viewer.plan(state), viewer.progress(state), viewer.timing(state).leg, query, now)
}

fn timetable_of(
  plan: Plan,
  progress: Progress,
  leg: Leg?,
  query: TimetableQuery,
  now: Moment,
) -> Timetable {
  start = if query.start is some(text) { read_start(text, now) } else { now }
  if query.start is not none and not progress.is_in_bay(plan) { fail refused(:not_in_bay) }

  var points = timetable.of(plan, progress, start)
  if leg is some(begun) { timetable.mark_overrun(edit points, begun) }
  Timetable { points }
}

fn read_start(text: Str, now: Moment) -> Moment {
  if time.parse(text) is some(start) and now <= start < timetable.calendar_ends { return start }
  fail error.bad_request(
    "start has to be an RFC 3339 time, from now until the year 9996",
    code: "bad_start",
  )
}

// Saves what a command does together with its entries in the log.
pub fn apply(edit state: State, viewer: Viewer, command: Command, edit tx: Tx) {
  // What's saved is what this command made of the run, and it was the viewer's to send.
  claim if succeeds {
    run = viewer.run()
    (old state).saved_plan(run) is some(plan)
      and (old state).saved_progress(run) is some(was)
      and state.saved_progress(run) is some(next)
      and was.after(plan, command, old tx.now) == next
      and changes.may_send(viewer.crew, viewer.member, command)
      and changes.is_own_doing(viewer.crew, viewer.member, was, next)
      and (not was.is_covered(plan) or next.is_covered(plan))
      and if command is :withdraw_post(number) { next.escorts.get(number)?.stage == :in_front }
  }

  claim if succeeds {
    state.progress.differs_only_at(old state.progress, viewer.run())
  }

  claim every key: (Text, Int) {
    (old state.entries).row(key) is none or state.entries.row(key) == (old state.entries).row(key)
  }

  claim identical(state.crews, old state.crews) and identical(state.plans, old state.plans)

  viewer.permit(command)
  now = tx.now
  (run, plan, before) = (viewer.run(), viewer.plan(state), viewer.progress(state))
  var timing = viewer.timing(state)
  after = before.after(plan, command, now) catch refusal { fail refused(refusal) }

  if not full_log.has_room(state.entries.count_under(run), plan, before, command) {
    fail error.conflict("this run's log is full", code: "log_full")
  }

  if full_log.is_urgent(plan, before, command) { tx.allow_when_full() }

  last = state.entries.get((run, state.entries.count_under(run) - 1))
  logged_at = if last is some(stored) { viewer.entry(stored).at } else { now }
  for event in timing.record(plan, before, command, after, logged_at, now) {
    entry = Entry { at: now, by: viewer.name(), event }
    state.entries.insert((run, state.entries.count_under(run)), Private(run, entry))
  }

  state.save_progress(run, after)
  state.timings.put(run, Private(run, timing))
}

fn refused(refusal: Refusal) -> error.Error {
  reason: error.Sentence = match refusal {
    :out_of_turn => "that report doesn't follow from your order"
    :not_released => "the truck hasn't been released, or its release has lapsed"
    :truck_is_held => "the truck is being held"
    :not_in_bay => "the truck isn't waiting in a bay"
    :truck_in_junction => "the truck has been told to enter a junction, and hasn't cleared it"
    :run_is_over => "the run is over"
    :no_such_point => "a delay is on the way to one of the route's points, after the first"
    :wrong_headroom =>
      "give headroom_cm when you clear a bridge or correct its height, and only then"
    :needs_key =>
      "the bridge was corrected to too low, so send this height with a new idempotency-key header"
  }

  error.new(
    if refusal is :wrong_headroom | :no_such_point { 400 } else { 409 },
    reason,
    code: "{refusal}",
  )
}
