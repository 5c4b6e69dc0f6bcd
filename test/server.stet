// Steps for the scripts, which start the built server and call it.
import exec
import io
import json
import settings
import unix
import web

pub type Server { process: exec.Child, folder: Setting, memory: Setting }

// Starts the server on the data in this folder, and waits until it says that it's ready.
pub fn start(folder: Setting, memory: Setting = "4G") -> Server {
  program = settings.program("PROGRAM") else panic("PROGRAM isn't set")
  options = exec.Start {
    output: :pipe,
    error: :inherit,
    overrides: exec.any_environment(),
    settings: [
      exec.EnvVar { name: "DATA", value: folder },
      exec.EnvVar { name: "STET_MEMORY", value: memory },
      exec.EnvVar { name: "ADMIN_NAME", value: "council" },
      exec.EnvVar { name: "ADMIN_PASSWORD", value: "council password" },
    ],
  }

  :started(process) = exec.start(program, options) else panic("the server didn't start")
  if Exec.stream(process, :output)?.next() is none { panic("the server didn't start") }
  Server { process, folder, memory }
}

// Starts the server on a copy of the files that an earlier release saved.
pub fn start_on(files: [(Str, [u8])]) -> Server {
  io.make_folders("data")
  for (name, contents) in files { io.save("data/{name}", contents) }
  start("data")
}

pub fn Server.kill(self) { _ = exec.stop(@process, :kill, 0s) }

// Kills the server, and starts it again on the same data.
pub fn Server.restart(edit self) {
  @kill()
  self = start(@folder, @memory)
}

// On Windows, :term is a kill.
pub fn Server.stops_cleanly(self) -> Bool {
  exec.stop(@process, :term, 10s) is :exited(0) or Process.system() is :windows
}

pub fn check(holds: Bool, what: Str) {
  if not holds { panic("expected that {what}") }
}

// Fails unless the server answers with a 2xx status. An empty reply is read as null.
pub fn call(api: web.Client, method: Str, path: Url, body: Str = "") -> json.Doc {
  reply = api.request(path, web.Request { method, body: :bytes("application/json", body) })
  json.parse(if reply.body.is_empty() { "null".bytes } else { reply.body[..] })
}

fn sign_in(path: Url, form: Str) -> web.Client {
  url = settings.url("URL") else panic("URL isn't set")
  guest = web.Client { site: web.site(url) }
  token = call(guest, "POST", path, form).at("token").text()
  web.Client { ..guest, auth: web.bearer_from_secret(copy token, url) }
}

// The residents in the earlier releases' data have such passwords too.
fn credentials(name: Str) -> json.Writer {
  json.object().put("name", name).put("password", "{name} password")
}

pub fn join(name: Str, reads: List<Text> = ["cy", "en"]) -> web.Client {
  sign_in("/join", credentials(name).put("reads", reads).finish())
}

pub fn log_in(name: Str) -> web.Client { sign_in("/login", credentials(name).finish()) }

pub fn appoint_translator(name: Str) -> web.Client {
  translator = join(name)
  _ = call(log_in("council"), "PUT", "/translators/{name}")
  translator
}

pub fn readers_of(api: web.Client, id: Str) -> Int {
  call(api, "GET", "/posts/{id}/reception").at("reception").at("readers").int()
}

// Returns the ids on every page of the front page.
pub fn read_everything(reader: web.Client) -> List<Text> {
  var ids = List<Text>(), from = ""
  loop {
    page = call(reader, "POST", "/show/front-page?limit=100&from={from}")
    for post in page.at("posts").items() { ids.push(post.at("id").text()) }
    from = page.at("next").opt_text() else return ids
  }
}
