// Steps for the scripts, which start the built server and call it.
import exec
import json
import settings
import web

const password = "a long password"

// Starts the server on the data in this folder, and waits until it says that it's ready.
pub fn start(folder: Setting, memory: Setting = "4G") -> exec.Child {
  program = settings.program("PROGRAM") else panic("PROGRAM isn't set")
  options = exec.Start {
    output: :pipe,
    error: :inherit,
    overrides: exec.any_environment(),
    settings: [
      exec.EnvVar { name: "DATA", value: folder },
      exec.EnvVar { name: "STET_MEMORY", value: memory },
      exec.EnvVar { name: "ADMIN_NAME", value: "council" },
      exec.EnvVar { name: "ADMIN_PASSWORD", value: password },
    ],
  }

  :started(server) = exec.start(program, options) else panic("the server didn't start")
  if Exec.stream(server, :output)?.next() is none { panic("the server didn't start") }
  server
}

pub fn check(holds: Bool, what: Str) {
  if not holds { panic("expected that {what}") }
}

// Fails unless the server answers with a 2xx status. An empty reply is read as null.
pub fn call(api: web.Client, method: Str, path: Url, body: Str = "") -> json.Doc {
  reply = api.request(path, web.Request { method, body: :bytes("application/json", body) })
  json.parse(if reply.body.is_empty() { "null".bytes } else { reply.body[..] })
}

pub fn sign_in(path: Url, form: Str) -> web.Client {
  url = settings.url("URL") else panic("URL isn't set")
  guest = web.Client { site: web.site(url) }
  token = call(guest, "POST", path, form).at("token").text()
  web.Client { ..guest, auth: web.bearer_from_secret(copy token, url) }
}

pub fn credentials(name: Str) -> json.Writer {
  json.object().put("name", name).put("password", password)
}

pub fn join(name: Str, reads: List<Text> = ["cy", "en"]) -> web.Client {
  sign_in("/join", credentials(name).put("reads", reads).finish())
}

pub fn readers_of(api: web.Client, id: Str) -> Int {
  call(api, "GET", "/posts/{id}/reception").at("reception").at("readers").int()
}

// Returns the ids on every page of the front page.
pub fn read_everything(reader: web.Client) -> List<Text> {
  var ids = List<Text>(), from = ""
  loop {
    page = call(reader, "POST", "/show/front-page?limit=100&from={from}")
    for post in page.at("posts").items() { ids.push(post.at("id").text()) }
    from = page.at("next").opt_text() else return ids
  }
}
