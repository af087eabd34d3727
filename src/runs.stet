// What a run's crew can look up, and the one way in which a run is moved on.
import error
import json { Json }
import server/http { Request, SignedIn }
import server/private_rows { Private }
import server/verbs { Verbs }
import ./access { Viewer }
import ./crew
import ./order_view { OrderView }
import ./plan { Plan }
import ./progress { Command, Refusal }
import ./state { State, database }

pub fn add_routes(edit router: http.Router<Text>) {
  router.read("GET /runs", list)
  router.read("GET /runs/:id", show)
  router.read("GET /runs/:id/plan", show_plan)
}

type PageSize = Int where 1 <= it <= 200
data Paging is http.Query { from: Text = "", limit: PageSize = 50 }

// Anyone can name a driver, so the list says whose run each is.
data RunSummary is Json { id: Text, name: Text, planner: Text, vehicle: Text? }
data RunPage is Json { runs: List<RunSummary>, next: Text? }

fn list(caller: SignedIn<Text>, request: Request, paging: Paging) -> RunPage {
  database.read(request, state => {
    rows = state.crews.all_with_key(it => it.member, caller.id).reversed()
    page = rows.page(paging.from, paging.limit, (id, _) => id)
    runs = page.items.map(id => {
      viewer = access.viewer_for(state, caller, id)
      vehicle = viewer.vehicle().map(driven => driven.label())
      RunSummary { id, name: viewer.plan(state).name, planner: viewer.crew.planner_name, vehicle }
    })

    RunPage { runs, next: page.next }
  })
}

data VehicleView is Json { vehicle: Text, driver: Text?, order: OrderView, posts: List<Size>? }
data RunView is Json { name: Text, vehicles: List<VehicleView> }

fn show(caller: SignedIn<Text>, request: Request, id: Str) -> RunView {
  now = Clock.now()
  database.read(request, state => {
    viewer = access.viewer_for(state, caller, id)
    (plan, progress) = (viewer.plan(state), viewer.progress(state))
    vehicles = crew.vehicles(plan.escorts).map(vehicle => VehicleView {
      vehicle: vehicle.label(),
      driver: viewer.crew.driver_of(vehicle)?.name,
      order: order_view.of(plan, progress, vehicle, now),
      posts: if vehicle is :escort(number) { progress.escorts[number].posts } else { none },
    })

    RunView { name: plan.name, vehicles }
  })
}

fn show_plan(caller: SignedIn<Text>, request: Request, id: Str) -> Plan {
  database.read(request, state => access.viewer_for(state, caller, id).plan(state))
}

pub fn apply(edit state: State, viewer: Viewer, command: Command, now: Moment) {
  var progress = viewer.progress(state)
  progress.apply(viewer.plan(state), command, now) catch refusal { fail refused(refusal) }
  state.progress.put(viewer.run(), Private(viewer.run(), progress))
}

fn refused(refusal: Refusal) -> error.Error {
  reason: error.Sentence = match refusal {
    :out_of_turn => "that report doesn't follow from your order"
    :not_released => "the truck hasn't been released, or its release has lapsed"
    :truck_is_held => "the truck is being held"
    :not_in_bay => "the truck isn't waiting in a bay"
    :wrong_headroom =>
      "give headroom_cm when you clear a bridge that you're checking, and only then"
  }

  error.new(if refusal is :wrong_headroom { 400 } else { 409 }, reason, code: "{refusal}")
}
