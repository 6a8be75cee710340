// Helpers for the scripts, which run the built server on real sockets and files.
import exec
import json { Json }
import settings
import unix
import web

data Login is Json { name: Text, password: Text }
data Joined is Json { token: Text }

// Starts the server, and waits until it says that it's ready.
pub fn start(registrar: Setting) -> exec.Child {
  program = settings.program("PROGRAM") else panic("PROGRAM isn't set")
  options = exec.Start {
    output: :pipe,
    overrides: exec.any_environment(),
    settings: [
      exec.EnvVar { name: "REGISTRAR_NAME", value: registrar },
      exec.EnvVar { name: "REGISTRAR_PASSWORD", value: "a long password" },
    ],
  }

  :started(server) = exec.start(program, options) else panic("the server didn't start")
  if Exec.stream(server, :output)?.next() is none { panic("the server didn't start") }
  server
}

pub fn stop(server: exec.Child) {
  // On Windows, :term is a kill.
  stopped = exec.stop(server, :term, 10s)
  if stopped is not :exited(0) and Process.system() is not :windows {
    panic("the server didn't stop cleanly")
  }
}

pub fn log_in(name: Str) -> web.Client {
  url = settings.url("URL") else panic("URL isn't set")

  // This is as long as the server gives a request.
  var api = web.Client { site: web.site(url), timeout: 30s }
  login = Login { name, password: "a long password" }
  token = api.post_json<Joined>("/login", json.encode(login)).token
  api.auth = web.bearer_from_secret(copy token, url)
  api
}

// Makes a call, prints how long it took, and returns the body of its reply.
pub fn call(api: web.Client, method: Str, path: Url, body: Str, status: Int) -> List<u8> {
  started = Clock.monotonic()
  request = web.Request {
    method,
    body: if body.is_empty() { :empty } else { :bytes("application/json", body.bytes) },
  }

  :response(reply) = api.send(path, request) else panic("the server didn't answer")
  Console.print(
    "{method} {Str(path)}: {reply.status}, {reply.body.size} bytes in {Clock.monotonic() - started}"
  )
  if reply.status != status { panic("that's the wrong status") }
  reply.body
}
