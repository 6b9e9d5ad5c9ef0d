// Helpers for the tests that run the real server beside an empty database, on a simulated network
// and clock.
import json
import sql
import tasks
import server/db { Db, Schema }
import server/scenarios { Reply, TestClient, anonymous, as_user }
import server/test_db
import ./database
import ./main

pub const password: Str = "correct-horse-battery"
pub const settings: List<Text> = ["ADMIN_NAME=admin", "ADMIN_PASSWORD={password}"]

pub fn with_server(scene: fn()) {
  test_db.run(main.main, database.Migrations.steps, settings: settings, scene)
}

// Sends a statement to the server's database, as someone with psql could, and returns its count of
// rows. It keeps its locks for `held_for` before it commits.
pub fn execute(statement: sql.Statement, held_for: Duration = 0s) -> Int {
  with db.Pool = db.new_pool(), Db = test_db.of_scene() {
    db.transaction_no_retry(tx => {
      count = tx.execute_and_count(statement)
      _ = tasks.sleep(held_for)
      count
    })
  }
}

// Posts a form, as a browser does.
pub fn submit(client: TestClient, path: Str, fields: [(Str, Str)] = []) -> Reply {
  body = fields.map(((name, value)) => "{name}={value.percent_encode()}").join("&")
  client
    .with_header("accept", "text/html")
    .with_header("sec-fetch-mode", "navigate")
    .post(path, body, :form)
}

pub fn try_login(name: Str, typed: Str) -> Reply {
  submit(anonymous(), "/login", [("name", name), ("password", typed)])
}

pub fn signed_in(name: Str) -> TestClient { as_user(name).with_login(try_login(name, password)) }

pub fn try_hiring(client: TestClient, name: Str, first_password: Str = password) -> Reply {
  submit(client, "/technicians", [("name", name), ("password", first_password)])
}

// Adds a technician, and signs them in.
pub fn hire(admin: TestClient, name: Str) -> TestClient {
  expect redirects_to(try_hiring(admin, name), "/technicians")
  signed_in(name)
}

pub fn redirects_to(reply: Reply, path: Str) -> Bool {
  reply.status() == 303 and reply.header("location") == path
}

pub fn try_adding(
  technician: TestClient,
  name: Str,
  entries: Str = "disk",
  fallback: Str = "shell",
) -> Reply {
  submit(technician, "/machines", [("name", name), ("entries", entries), ("fallback", fallback)])
}

pub fn add_machine(technician: TestClient, name: Str, entries: Str) {
  expect redirects_to(try_adding(technician, name, entries), "/machines/{name}")
}

pub fn set_policy(
  technician: TestClient,
  name: Str,
  entries: Str,
  fallback: Str = "shell",
) -> Reply {
  submit(technician, "/machines/{name}/policy", [("entries", entries), ("fallback", fallback)])
}

// The policy form on a page, as a browser holds it.
pub data OpenForm { path: Text, hidden: List<(Text, Text)>, entries: Text, fallback: Text }

pub fn policy_form(page: Reply) -> OpenForm {
  form = page.body.split_text("<form").first_where(part => part.contains("Save policy"))
    else panic("the page has no policy form")
  inputs = form.cut_text("</form>").0.split_text(`<input type="hidden"`).list()
  OpenForm {
    path: attribute(form, "action"),
    hidden: inputs[1..].map(input => (attribute(input, "name"), attribute(input, "value"))),
    entries: unescaped(between(form, "<textarea", "</textarea>").cut('>').1 else ""),
    fallback: attribute(between(form, `<input name="fallback"`, ">"), "value"),
  }
}

fn attribute(html: Str, name: Str) -> Text { unescaped(between(html, " {name}=\"", "\"")) }

fn unescaped(html: Str) -> Text { html.replace("&quot;", "\"").replace("&#13;", "\r") }

pub fn open_policy(technician: TestClient, name: Str) -> OpenForm {
  policy_form(technician.get("/machines/{name}"))
}

pub fn save(technician: TestClient, form: OpenForm) -> Reply {
  typed: List<(Text, Text)> = [("entries", form.entries), ("fallback", form.fallback)]
  fields = form.hidden + typed
  submit(technician, form.path, fields.map(field => (field.0[..], field.1[..])))
}

// As in "usb else disk, network (fallback: shell)", for the first machine by name.
pub fn first_policy(technician: TestClient) -> Text { cells(technician.get("/"))[0][1] }

pub fn new_key(technician: TestClient, name: Str) -> Text {
  key_in(submit(technician, "/machines/{name}/key", [("password", password)]))
}

pub fn key_in(page: Reply) -> Text { between(page.body, `<output id="key">`, "</output>") }

pub fn between(text: Str, before: Str, after: Str) -> Text {
  rest = text.cut_text(before).1 else panic("the text has no {before}")
  rest.cut_text(after).0
}

pub fn with_key(key: Str) -> TestClient {
  as_user("machine").with_header("authorization", "Bearer {key}")
}

// Adds a machine whose declared fallback is "shell", and returns a client that has its key.
pub fn enroll(technician: TestClient, name: Str, entries: Str) -> TestClient {
  add_machine(technician, name, entries)
  with_key(new_key(technician, name))
}

// `present` has spaces between the devices.
pub fn boot(machine: TestClient, present: Str) -> Reply {
  boot_with(machine, present.words().map(word => "{word}"))
}

pub fn boot_with(machine: TestClient, names: List<Text>) -> Reply {
  machine.post("/boots", json.object().put("present", names).finish())
}

pub fn resume(machine: TestClient, present: Str) -> Reply {
  resume_with(machine, present.words().map(word => "{word}"))
}

pub fn resume_with(machine: TestClient, names: List<Text>) -> Reply {
  machine.post("/boots/resume", json.object().put("present", names).finish())
}

// Has one byte for each character, so "é" is 0xE9, which isn't UTF-8.
pub fn latin_1(text: Str) -> List<u8> { text.char_list().map(char => u8(Int(char))) }

// `order` has spaces between the devices.
pub fn resumes(reply: Reply, id: Int, order: Str) -> Bool {
  devices = json.encode(order.words().map(word => "{word}"))
  reply.status() == 200 and reply.body == "\{\"id\":{id},\"order\":{devices},\"override\":null}"
}

// `why` is part of the message.
pub fn cannot_resume(reply: Reply, why: Str) -> Bool {
  reply.status() == 409
    and reply.text_at("error") == "cannot_resume"
    and reply.text_at("message").contains(why)
}

pub fn order_of(reply: Reply) -> Text {
  expect reply.status() == 201
  List.filled_by(reply.int_at("order.size"), at => reply.text_at("order.{at}")).join(" ")
}

pub fn try_override(technician: TestClient, name: Str, device: Str) -> Reply {
  submit(technician, "/machines/{name}/override", [("device", device)])
}

pub fn keyed(technician: TestClient, idempotency_key: Str) -> TestClient {
  technician.with_header("idempotency-key", idempotency_key)
}

// Sets an override, and returns the path that cancels it.
pub fn set_override(technician: TestClient, name: Str, device: Str) -> Text {
  expect redirects_to(try_override(technician, name, device), "/machines/{name}")
  cancel_path(technician, name)
}

pub fn cancel_path(technician: TestClient, name: Str) -> Text {
  id = between(technician.get("/machines/{name}").body, "/override/", "/cancel")
  "/machines/{name}/override/{id}/cancel"
}

pub fn has_pending(technician: TestClient, name: Str) -> Bool {
  page = technician.get("/machines/{name}")
  expect page.status() == 200
  page.body.contains(`<p class="warning">Pending override:`)
}

pub fn report(machine: TestClient, boot_id: Int, outcome: Str, detail: Str = "") -> Reply {
  body = json.object().put("outcome", outcome).put("detail", detail).finish()
  machine.put("/boots/{boot_id}/report", body)
}

// Returns the text of each cell in a page's table, row by row, without the headings.
pub fn cells(page: Reply) -> List<List<Text>> {
  rows = between(page.body, "<table>", "</table>").split_text("<tr>").list()
  rows[2..].map(row => row.split_text("<td>").list()[1..].map(without_tags))
}

fn without_tags(html: Str) -> Text {
  text = html.split('<').map(piece => piece.cut('>').1 else piece).join("")
  text.words().list().join(" ")
}

// The query of a page's "More" link.
pub fn next_page(page: Reply) -> Text { "?after={between(page.body, "href='?after=", "'")}" }

pub fn boots_with_override() -> Int {
  test_db.rows("select id from boot where override_id is not null").size
}

// Every round's device is "installer".
pub fn try_round(technician: TestClient, name: Str, machines: Str, path: Str = "/rounds") -> Reply {
  submit(technician, path, [("name", name), ("device", "installer"), ("machines", machines)])
}

pub fn start_round(technician: TestClient, name: Str, machines: Str) {
  expect redirects_to(try_round(technician, name, machines), "/rounds/{name}")
}

// A refusal's status, and each thing that its page says is in the way.
pub fn refusal(page: Reply) -> (Int, List<Text>) {
  (
    page.status(),
    between(page.body, "<ul>", "</ul>").split_text("<li>").list()[1..].map(without_tags),
  )
}

pub fn machines_field(page: Reply) -> Text {
  unescaped(between(page.body, `<textarea name="machines"`, "</textarea>").cut('>').1 else "")
}

// Each pending override in the lab, as in "a-1 installer".
pub fn all_pending() -> List<Text> {
  test_db.rows(
    "select name, device from pending_override join machine on machine.id = machine_id order by name"
  ).map(row => row.filter_map(cell => cell).join(" "))
}

// Each machine on a round's page, in order, as in "a-2 Failed no kernel".
pub fn round_rows(technician: TestClient, name: Str) -> List<Text> {
  cells(technician.get("/rounds/{name}")).map(row => "{row.join(" ").trim()}")
}

pub fn round_counts(technician: TestClient, name: Str) -> Text {
  between(technician.get("/rounds/{name}").body, `<p id="counts">`, "</p>")
}

pub fn linked_rounds(page: Reply) -> List<Text> {
  page.body.split_text(`href="/rounds/`).list()[1..].map(rest => "{rest.cut('"').0}")
}

pub fn retry(technician: TestClient, name: Str, machines: Str, retries: Int) -> Reply {
  submit(technician, "/rounds/{name}/retry", [("machines", machines), ("retries", "{retries}")])
}

// What a round's page fills in for `machines` and `retries`.
pub fn retry_form(technician: TestClient, name: Str) -> (Text, Text) {
  page = technician.get("/rounds/{name}")
  (machines_field(page), attribute(between(page.body, `name="retries"`, ">"), "value"))
}
