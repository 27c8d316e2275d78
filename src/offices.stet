// The routes for forecast offices.
import error
import json { Json }
import server/http { Created, Request, Response, Staff }
import server/verbs { Verbs }
import ./names { Code, Name }
import ./state { database, Office }

const max_offices = 500

pub fn add_routes(edit router: http.Router<Text>) { router.write("POST /offices", add) }

data OfficeJson is Json { code: Code, name: Name }

fn add(caller: Staff<Text>, request: Request, new: OfficeJson) -> Response {
  database.write(request, caller, (state, _) => {
    if state.offices.has(new.code) {
      fail error.conflict("Another office has that code.", code: "code_taken")
    }

    if state.offices.size() >= max_offices {
      fail error.conflict("There can be at most {max_offices} offices.", code: "too_many_offices")
    }

    state.offices.insert(new.code, Office { name: new.name })
    Created(new).respond()
  })
}
