// The routes for forecast offices.
import error
import json { Json }
import server/http { Created, Request, Response, SignedIn, Staff }
import server/verbs { Verbs }
import ./access
import ./names { Code, Name }
import ./paging { PageQuery }
import ./reads
import ./state { database, Office, State }

const max_offices = 500

pub fn add_routes(edit router: http.Router<Text>) {
  router.read("GET /offices", list)
  router.write("POST /offices", add)
}

// Refuses a request whose body names an office that doesn't exist.
pub fn check_exists(state: State, code: Str) {
  if not state.offices.has(code) {
    fail error.bad_request("No office has that code.", code: "unknown_office")
  }
}

data NewOffice is Json { code: Code, name: Name }
data OfficeJson is Json { code: Text, name: Text }

fn list(_: SignedIn<Text>, request: Request, query: PageQuery) -> Response {
  reads.respond(request, state => {
    paging.listing(state.offices.all()
      .page(query.from, query.limit, (code, office) => { OfficeJson { code, name: office.name } }))
  })
}

fn add(caller: Staff<Text>, request: Request, new: NewOffice) -> Response {
  database.write(request, caller, (state, tx) => {
    access.check_admin(tx)
    if state.offices.has(new.code) {
      fail error.conflict("Another office has that code.", code: "code_taken")
    }

    if state.offices.size() >= max_offices {
      fail error.conflict("There can be at most {max_offices} offices.", code: "too_many_offices")
    }

    state.offices.insert(new.code, Office { name: new.name })
    Created(OfficeJson { code: new.code, name: new.name }).respond()
  })
}
