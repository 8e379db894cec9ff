// Starts the built server for a script, and issues its keys.
import exec
import json { Json }
import settings
import web

const admin_token: Literal = "the-admin-token-for-tests"

data NewKey is Json { role: Text, name: Text }
data Issued is Json { token: Text }

// Starts the server, and waits until it says that it's ready.
pub fn start() -> exec.Child {
  program = settings.program("PROGRAM") else panic("PROGRAM isn't set")
  options = exec.Start {
    output: :pipe,
    error: :inherit,
    overrides: exec.any_environment(),
    settings: [exec.EnvVar { name: "ADMIN_TOKENS", value: "root:{admin_token}" }],
  }

  :started(server) = exec.start(program, options) else panic("the server didn't start")
  if Exec.stream(server, :output)?.next() is none { panic("the server didn't start") }
  server
}

fn client_with(token: Str) -> web.Client {
  url = settings.url("URL") else panic("URL isn't set")
  web.Client { site: web.site(url), auth: web.bearer_from_secret(copy token, url) }
}

// Issues a key, and returns a client who holds it.
pub fn new_client(role: Str, name: Str) -> web.Client {
  client_with(
    client_with(admin_token).post_json<Issued>("/keys", json.encode(NewKey { role, name })).token
  )
}
