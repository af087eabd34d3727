// What a run's crew can look up.
import json { Json }
import server/http { Request, SignedIn }
import server/verbs { Verbs }
import ./access
import ./crew
import ./plan { Plan }
import ./state { database }

pub fn add_routes(edit router: http.Router<Text>) {
  router.read("GET /runs", list)
  router.read("GET /runs/:id", show)
  router.read("GET /runs/:id/plan", show_plan)
}

type PageSize = Int where 1 <= it <= 200
data Paging is http.Query { from: Text = "", limit: PageSize = 50 }

// Anyone can name a driver, so the list says whose run each is.
data RunSummary is Json { id: Text, name: Text, planner: Text, vehicle: Text? }
data RunPage is Json { runs: List<RunSummary>, next: Text? }

fn list(caller: SignedIn<Text>, request: Request, paging: Paging) -> RunPage {
  database.read(request, state => {
    rows = state.crews.all_with_key(it => it.member, caller.id).reversed()
    page = rows.page(paging.from, paging.limit, (id, _) => id)
    runs = page.items.map(id => {
      viewer = access.viewer_for(state, caller, id)
      vehicle = viewer.vehicle().map(driven => driven.label())
      RunSummary { id, name: viewer.plan(state).name, planner: viewer.crew.planner_name, vehicle }
    })

    RunPage { runs, next: page.next }
  })
}

data VehicleView is Json { vehicle: Text, driver: Text? }
data RunView is Json { name: Text, vehicles: List<VehicleView> }

fn show(caller: SignedIn<Text>, request: Request, id: Str) -> RunView {
  database.read(request, state => {
    viewer = access.viewer_for(state, caller, id)
    plan = viewer.plan(state)
    vehicles = crew.vehicles(plan.escorts).map(vehicle => VehicleView {
      vehicle: vehicle.label(),
      driver: viewer.crew.driver_of(vehicle)?.name,
    })

    RunView { name: plan.name, vehicles }
  })
}

fn show_plan(caller: SignedIn<Text>, request: Request, id: Str) -> Plan {
  database.read(request, state => access.viewer_for(state, caller, id).plan(state))
}
