// What the scripts share. Each runs in an empty folder, with the built program's path in PROGRAM
// and its address in URL.
import exec
import json { Json }
import settings
import web

pub type Degrees = Decimal(2)
pub data Point is Json { at: Moment, celsius: Degrees }

data Session is Json { token: Text }

// Starts the server, and waits until it says that it's ready.
pub fn start() -> exec.Child {
  program = settings.program("PROGRAM") else panic("PROGRAM isn't set")
  options = exec.Start {
    output: :pipe,
    error: :inherit,
    settings: [
      exec.EnvVar { name: "ADMIN_NAME", value: "admin" },
      exec.EnvVar { name: "ADMIN_PASSWORD", value: "a long password" },
    ],
    overrides: exec.any_environment(),
  }

  :started(server) = exec.start(program, options) else panic("the server didn't start")
  if Exec.stream(server, :output)?.next() is none { panic("the server didn't start") }
  server
}

// Kills the server, and starts it again on the same data.
pub fn crash(edit server: exec.Child) {
  _ = exec.stop(server, :kill, 0s)
  server = start()
}

pub fn stop(server: exec.Child) {
  if exec.stop(server, :term, 10s) is not :exited(0) { panic("the server didn't stop cleanly") }
}

// Sends some JSON, and panics unless the reply has this status and this text in it.
pub fn check(api: web.Client, method: Str, path: Url, body: Str, status: Int, text: Str) {
  request = web.Request {
    method,
    body: if body.is_empty() { :empty } else { :bytes("application/json", body) },
  }

  :response(reply) = api.send(path, request) else panic("{method} {path} got no reply")
  if reply.status != status or not reply.body.contains(text) {
    panic("{method} {path} got {reply.status} {reply.body.utf8_lossy().first_bytes(500)}")
  }
}

pub fn log_in(url: Url) -> web.Client {
  var api = web.Client { site: web.site(url) }
  session = api.post_json<Session>("/login", `{"name":"admin","password":"a long password"}`)
  api.auth = web.bearer_from_secret(copy session.token, url)
  api
}
