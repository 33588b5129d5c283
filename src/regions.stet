// The routes for regions.
import error
import json { Json }
import server/http { Request, Response }
import server/verbs { Verbs }
import ./access { Maintainer }
import ./coverage { Region, VolunteerCount }
import ./state { database }
import ./values { Downloads, Name }

pub fn add_routes(edit router: http.Router<Text>) {
  router.read("GET /regions", list)
  router.write("PUT /regions/:name", put)
  router.write("DELETE /regions/:name", remove)
}

data RegionView is Json { name: Text, min_volunteers: Int, launch_downloads: Int }
data Regions is Json { regions: List<RegionView> }

fn view(name: Str, region: Region) -> RegionView {
  RegionView {
    name,
    min_volunteers: region.min_volunteers,
    launch_downloads: region.launch_downloads,
  }
}

fn list(_: Maintainer, request: Request) -> Regions {
  database.read(request, state => {
    Regions { regions: state.regions.all().to_list().map(((name, region)) => view(name, region)) }
  })
}

data Needs is Json { min_volunteers: VolunteerCount, launch_downloads: Downloads }

fn put(caller: Maintainer, request: Request, name: Name, needs: Needs) -> Response {
  region = Region { min_volunteers: needs.min_volunteers, launch_downloads: needs.launch_downloads }
  database.write(request, caller, (state, _) => {
    state.regions.put(name, region)
    http.json_of(200, view(name, region))
  })
}

// `State.rules` refuses this while the region has mirrors.
fn remove(caller: Maintainer, request: Request, name: Name) -> Response {
  database.write(request, caller, (state, _) => {
    if not state.regions.has(name) { fail error.not_found() }
    state.regions.remove(name)
    http.empty(204)
  })
}
