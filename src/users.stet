// The routes by which administrators give out and revoke the tokens of forecasters and readers.
import codec
import error
import json { Json }
import server/auth
import server/http { Created, Request, Response, Staff }
import server/verbs { Verbs }
import ./access
import ./names { Code, Name }
import ./offices
import ./paging { PageQuery }
import ./reads
import ./state { database, Role, User, user_role }

pub fn add_routes(edit router: http.Router<Text>) {
  router.read("GET /users", list)
  router.write("POST /users", add)
  router.write("DELETE /users/:id", remove)
}

// Returns the user whose token the request has.
pub fn sign_in(request: http.SignInRequest) -> auth.SignIn<Text> {
  auth.by_hash(request.bearer(), hash => {
    (id, _) = database.state().users.find(it => it.token_hash, codec.hex(hash)) else return :unknown
    :found(id, user_role)
  })
}

type RoleName = reader | forecaster

data NewUser is Json { name: Name, role: RoleName, office: Code? }
data UserJson is Json { id: Text, name: Text, role: RoleName, office: Text? }

fn NewUser.checked_role(self) -> Role {
  match (@role, @office) {
    (:reader, none) => :reader
    (:forecaster, some(office)) => :forecaster(office)
    (:reader, some(_)) => fail error.bad_request("A reader has no office.")
    (:forecaster, none) => fail error.bad_request("A forecaster needs an office.")
  }
}

fn user_json(id: Str, user: User) -> UserJson {
  match user.role {
    :reader => UserJson { id, name: user.name, role: :reader, office: none }
    :forecaster(office) => UserJson { id, name: user.name, role: :forecaster, office }
  }
}

fn list(_: Staff<Text>, request: Request, query: PageQuery) -> Response {
  reads.respond(request, state => {
    paging.listing(
      state.users.all().page(query.from, query.limit, (id, user) => user_json(id, user))
    )
  })
}

// The token is shown this once. Only its hash is saved.
fn add(caller: Staff<Text>, request: Request, new: NewUser) -> Response {
  token = auth.new_token()
  user = User { name: new.name, role: new.checked_role(), token_hash: codec.hex(token.hash) }
  response = database.write(request, caller, (state, tx) => {
    access.check_admin(tx)
    if user.role is :forecaster(office) { offices.check_exists(state, office) }
    id = tx.new_id()
    state.users.insert(id, user)
    Created(user_json(id, user)).respond()
  })

  response.with_token("token", token)
}

fn remove(caller: Staff<Text>, request: Request, id: Str) -> Response {
  database.write(request, caller, (state, tx) => {
    access.check_admin(tx)
    _ = error.found(state.users.get(id))
    state.users.remove(id)
    http.empty(204)
  })
}
