// The routes by which a run's crew looks it up.
import error
import format
import json { Json }
import time
import server/http { Request, SignedIn }
import server/verbs { Verbs }
import ./access
import ./crew { Crew }
import ./log { Entry, Event, Leg }
import ./order_view { OrderView }
import ./plan { Plan }
import ./progress { Progress }
import ./runs
import ./state { State, database }
import ./timetable { Row }

pub fn add_routes(edit router: http.Router<Text>) {
  router.read("GET /runs", list)
  router.read("GET /runs/:id", show)
  router.read("GET /runs/:id/plan", show_plan)
  router.read("GET /runs/:id/log", show_log)
  router.read("GET /runs/:id/timetable", show_timetable)
}

pub type PageSize = Int where 1 <= it <= 200
data Paging is http.Query { from: Text = "", limit: PageSize = 50 }

// Anyone can name a driver, so the list says whose run each is.
data RunSummary is Json { id: Text, name: Text, planner: Text, vehicle: Text? }
data RunPage is Json { runs: List<RunSummary>, next: Text? }

fn list(caller: SignedIn<Text>, request: Request, paging: Paging) -> RunPage {
  database.read(request, state => {
    rows = state.crews.all_with_key(it => it.member, caller.id).reversed()
    page = rows.page(paging.from, paging.limit, (id, _) => id)
    runs = page.items.map(id => {
      viewer = access.viewer_for(state, caller, id)
      vehicle = viewer.vehicle().map(driven => driven.label())
      RunSummary { id, name: viewer.plan(state).name, planner: viewer.crew.planner_name, vehicle }
    })

    RunPage { runs, next: page.next }
  })
}

pub data VehicleView is Json { vehicle: Text, driver: Text?, order: OrderView, posts: List<Size>? }
pub type Status = active | arrived | canceled

pub data RunView is Json {
  name: Text,
  status: Status,
  is_held_by_planner: Bool,
  leg: Leg?,
  vehicles: List<VehicleView>,
}

fn show(caller: SignedIn<Text>, request: Request, id: Str) -> RunView {
  now = Clock.now()
  database.read(request, state => view_for(state, caller, id, now))
}

pub fn view_for(state: State, caller: SignedIn<Text>, id: Str, now: Moment) -> RunView {
  viewer = access.viewer_for(state, caller, id)
  view_of(viewer.crew, viewer.plan(state), viewer.progress(state), viewer.timing(state).leg, now)
}

fn view_of(people: Crew, plan: Plan, progress: Progress, leg: Leg?, now: Moment) -> RunView {
  vehicles = order_view.of_all(plan, progress, now).map(((vehicle, order)) => VehicleView {
    vehicle: vehicle.label(),
    driver: people.driver_of(vehicle)?.name,
    order,
    posts: if vehicle is :escort(number) { progress.escorts[number].posts } else { none },
  })

  status: Status = if progress.is_canceled {
    :canceled
  } else if progress.has_arrived(plan) {
    :arrived
  } else {
    :active
  }

  RunView {
    name: plan.name,
    status,
    is_held_by_planner: progress.is_held_by_planner,
    leg,
    vehicles,
  }
}

fn show_plan(caller: SignedIn<Text>, request: Request, id: Str) -> Plan {
  database.read(request, state => plan_for(state, caller, id))
}

pub fn plan_for(state: State, caller: SignedIn<Text>, id: Str) -> Plan {
  access.viewer_for(state, caller, id).plan(state)
}

pub data LogQuery is http.Query {
  event: List<log.Kind> = [],
  from: Text = "",
  limit: PageSize = 50,
}

pub data EntryView is Json { number: Int, at: Moment, by: Text, event: format.Flat<Event> }
pub data LogPage is Json { entries: List<EntryView>, next: Text? }

fn show_log(caller: SignedIn<Text>, request: Request, id: Str, query: LogQuery) -> LogPage {
  database.read(request, state => log_for(state, caller, id, query))
}

pub fn log_for(state: State, caller: SignedIn<Text>, id: Str, query: LogQuery) -> LogPage {
  viewer = access.viewer_for(state, caller, id)
  page = state.entries.all().under(id).page(query.from, query.limit, ((_, number), stored) => {
    Entry { at, by, event } = viewer.entry(stored)
    if not query.event.is_empty() and not query.event.has(event.event) { return none }
    some(EntryView { number, at, by, event: format.Flat(event) })
  })

  LogPage { entries: page.items, next: page.next }
}

pub data TimetableQuery { start: Text? = none }
pub TimetableQuery is http.Query { null_is_none = false }
pub data Timetable is Json { points: List<Row> }

fn show_timetable(
  caller: SignedIn<Text>,
  request: Request,
  id: Str,
  query: TimetableQuery,
) -> Timetable {
  now = Clock.now()
  database.read(request, state => timetable_for(state, caller, id, query, now))
}

pub fn timetable_for(
  state: State,
  caller: SignedIn<Text>,
  id: Str,
  query: TimetableQuery,
  now: Moment,
) -> Timetable {
  viewer = access.viewer_for(state, caller, id)
  timetable_of(viewer.plan(state), viewer.progress(state), viewer.timing(state).leg, query, now)
}

fn timetable_of(
  plan: Plan,
  progress: Progress,
  leg: Leg?,
  query: TimetableQuery,
  now: Moment,
) -> Timetable {
  start = if query.start is some(text) { read_start(text, now) } else { now }
  if query.start is not none and not progress.is_in_bay(plan) { fail runs.refused(:not_in_bay) }
  Timetable { points: timetable.of(plan, progress, start, leg) }
}

fn read_start(text: Str, now: Moment) -> Moment {
  if time.parse(text) is some(start) and now <= start < timetable.calendar_ends { return start }
  fail error.bad_request(
    "start has to be an RFC 3339 time, from now until the year 9996",
    code: "bad_start",
  )
}
