// The routes for volunteers, who are the people or organizations that run mirrors.
import json { Json }
import server/http { Request, Response }
import server/verbs { Verbs }
import ./access { Maintainer }
import ./state { database, Contact, Volunteer }
import ./values { Name }

pub fn add_routes(edit router: http.Router<Text>) {
  router.read("GET /volunteers", list)
  router.write("PUT /volunteers/:name", put)
}

data VolunteerView is Json { name: Text, contact: Text }
data Volunteers is Json { volunteers: List<VolunteerView> }

fn list(_: Maintainer, request: Request) -> Volunteers {
  database.read(request, state => {
    rows = state.volunteers.all().to_list()
    Volunteers {
      volunteers: rows.map(((name, row)) => VolunteerView { name, contact: row.contact }),
    }
  })
}

data Details is Json { contact: Contact }

fn put(caller: Maintainer, request: Request, name: Name, details: Details) -> Response {
  database.write(request, caller, (state, _) => {
    state.volunteers.put(name, Volunteer { contact: details.contact })
    http.json_of(200, VolunteerView { name, contact: details.contact })
  })
}
