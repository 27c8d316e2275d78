// Starts and stops the built server for a script, and sends it requests. A script starts in an
// empty folder, with the program's path in PROGRAM, a free port in PORT, and its address in URL.
import exec
import json
import settings
import web

const admin_token = "a-long-token-for-the-administrator"

pub fn check(holds: Bool, what: Literal) {
  if not holds { panic("wrong: {what}") }
}

// Calls `step` with each number below `count`, and prints how long that took.
pub fn timed<E>(what: Str, count: Int, step: fn(Int) fails E) {
  began = Clock.monotonic()
  for i in 0..count { step(i) }
  Console.print("{what}: {(Clock.monotonic() - began) / count} each")
}

// Starts the server, and waits until it says that it's ready. `memory` is its STET_MEMORY.
pub fn start(memory: Str? = none, folder: Str = "data", log: exec.Stdio = :default) -> exec.Child {
  var env: List<exec.Variable> = [
    exec.Variable { name: "ADMIN_TOKENS", value: "root:{admin_token}" },
    exec.Variable { name: "DATA", value: folder },
  ]

  if memory is some(limit) {
    env.push(exec.Variable { name: "STET_MEMORY", value: limit })
  }

  program = settings.program("PROGRAM") else panic("PROGRAM isn't set")
  options = exec.Start { output: :pipe, error: log, env, overrides: exec.any_environment() }
  :started(server) = exec.start(program, options) else panic("the server didn't start")
  if Exec.stream(server, :output)?.next() is none { panic("the server didn't start") }
  server
}

pub fn stop(server: exec.Child, patience: Duration = 30s) {
  check(exec.stop(server, :term, patience) is :exited(0), "a clean stop")
}

pub fn kill(server: exec.Child) { _ = exec.stop(server, :kill, 0s) }

pub fn client(token: Str) -> web.Client {
  url = settings.url("URL") else panic("URL isn't set")
  web.Client { site: web.site(url), auth: web.bearer_from_secret(copy token, url) }
}

pub fn admin() -> web.Client { client(admin_token) }

pub fn with_key(api: web.Client, key: Str) -> web.Client {
  web.Client { ..api, headers: [("idempotency-key", key)] }
}

// A refusal is a reply like any other.
pub data Reply { status: Int, body: Text }

fn call(api: web.Client, path: Url, request: web.Request) -> Reply {
  :response(response) = api.send(path, request) else panic("the server didn't reply")
  Reply { status: response.status, body: response.full_body().utf8_lossy() }
}

pub fn send(api: web.Client, path: Url, body: Str, method: Str = "POST") -> Reply {
  call(api, path, web.Request { method, body: :json(body) })
}

pub fn ask(api: web.Client, path: Url) -> Reply {
  call(api, path, web.Request { max_body: 1 << 30 })
}

pub fn expect_status(reply: Reply, status: Int, what: Literal) {
  if reply.status != status { panic("wrong: {what} got {reply.status}") }
}

// Returns the id of what was just added.
pub fn Reply.id(self) -> Text {
  expect_status(self, 201, "adding it")
  json.parse(@body).at("id").text()
}

// Counts the items in one of the reply's lists, by default that of /coverage or /spillovers.
pub fn Reply.count(self, list: Str = "warnings") -> Int {
  expect_status(self, 200, "a request for a list")
  json.parse(@body).at(list).items().count()
}
