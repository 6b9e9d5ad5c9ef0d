// The server against a plain model, which is written from SPEC.md and NOTES.md and shares no code
// with it.
import json
import server/scenarios { TestClient, kill, start }
import ./lab { boot, cells, enroll, signed_in, submit, with_key, with_server }

with scenarios

// There are few of each, so that steps often meet. `null` is a word in both SQL and JSON.
type Rack = left | right
type Device = usb | disk | null
type Outcome = succeeded | failed
type Person = admin | ann
type JobKey = first | second

data Entry { device: Device, fallback: Device? }
type Entries = List<Entry> where it.size <= 4
type Present = List<Name> where it.size <= 5

// What a machine calls one of its devices. No policy could list an odd name.
type Name = plain(Device) | odd(Odd)

table Odd  | sent: Str | shown: Str {
  capitals | "USB"     | "USB"
  spaced   | "disk "   | "disk "
  empty    | ""        | ""
  control  | "usb\0"   | "usb?"
}

fn Name.sent(self) -> Text {
  match self {
    :plain(device) => device.name
    :odd(odd) => odd.sent
  }
}

// A script's request for an override.
data Job { sender: Person, key: JobKey, rack: Rack, device: Device }

// A `u8` picks one of the jobs, overrides or boots so far, counting back from the latest.
type Step =
  | set_policy(Rack, Entries, Device)
  | set_override(Rack, Device)
  | set_with_key(Job)
  | resend(u8)
  | cancel(Rack, u8)
  | boot(Rack, Present)
  | report(Rack, u8, Outcome)
  | replace_key(Rack)
  | crash

// A machine's page lists 20 boots.
type Steps = List<Step> where it.size <= 18

data Override { id: Text, device: Device, set_by: Person }

data Machine {
  client: TestClient,
  entries: List<Entry> = [Entry { device: :disk, fallback: none }],
  fallback: Text = "shell",
  pending: Override? = none,
}

data Boot {
  id: Int,
  rack: Rack,
  present: List<Device>,
  ignored: List<Odd>,
  order: List<Text>,
  override: Override?,
  outcome: Outcome? = none,
}

data Model {
  admin: TestClient,
  ann: TestClient,
  machines: List<Machine>,
  override_ids: List<Text> = [],
  boots: List<Boot> = [],
  jobs_sent: List<Job> = [],
  jobs_done: List<Job> = [],
}

fn Machine.order(self, present: [Device]) -> List<Text> {
  var wanted: List<Device?> = [@pending?.device]
  for entry in @entries {
    wanted.push(if present.has(entry.device) { entry.device } else { entry.fallback })
  }

  var order = List<Text>()
  for device in wanted {
    if device is some(found) and present.has(found) { order.push_unique(found.name) }
  }

  if order.is_empty() { [@fallback] } else { order }
}

fn Model.set_policy(edit self, rack: Rack, entries: [Entry], fallback: Device) {
  lines = entries.map(entry => match entry.fallback {
    some(other) => "{entry.device.name} else {other.name}"
    none => "{entry.device.name}"
  })

  expect lab.set_policy(@admin, rack.name, lines.join("\n"), fallback.name).status() == 303
  @machines[Int(rack)].entries = copy entries
  @machines[Int(rack)].fallback = fallback.name
}

fn Model.set_override(edit self, rack: Rack, device: Device) {
  is_free = @machines[Int(rack)].pending is none
  reply = lab.try_override(@admin, rack.name, device.name)
  expect if is_free {
    lab.redirects_to(reply, "/machines/{rack.name}")
  } else {
    reply.status() == 409
  }

  if is_free { @note_override(rack, device, :admin) }
}

fn Model.set_with_key(edit self, job: Job) {
  @jobs_sent.push(job)
  sender = lab.keyed(if job.sender is :ann { @ann } else { @admin }, job.key.name)
  status = lab.try_override(sender, job.rack.name, job.device.name).status()
  if @jobs_done.first_where(done => done.sender == job.sender and done.key == job.key)
      is some(done) {
    expect status == if done == job { 303 } else { 409 }
  } else if @machines[Int(job.rack)].pending is not none {
    expect status == 409
  } else {
    expect status == 303
    @jobs_done.push(job)
    @note_override(job.rack, job.device, job.sender)
  }
}

fn Model.resend(edit self, pick: u8) {
  @set_with_key(@jobs_sent[picked(@jobs_sent.size, pick) else return])
}

fn Model.note_override(edit self, rack: Rack, device: Device, set_by: Person) {
  id = lab.between(@admin.get("/machines/{rack.name}").body, "/override/", "/cancel")
  expect not @override_ids.has(id)
  @override_ids.push(id)
  @machines[Int(rack)].pending = Override { id, device, set_by }
}

fn Model.cancel(edit self, rack: Rack, pick: u8) {
  id = @override_ids[picked(@override_ids.size, pick) else return]
  is_pending = @machines[Int(rack)].pending?.id == some(id)
  reply = submit(@admin, "/machines/{rack.name}/override/{id}/cancel")
  expect reply.status() == if is_pending { 303 } else { 409 }
  if is_pending { @machines[Int(rack)].pending = none }
}

fn Model.boot(edit self, rack: Rack, names: [Name]) {
  var present = List<Device>(), ignored = List<Odd>()
  for name in names {
    match name {
      :plain(device) => present.push(device)
      :odd(odd) => ignored.push(odd)
    }
  }

  edit machine = @machines[Int(rack)]
  (order, override) = (machine.order(present), copy machine.pending)
  reply = lab.boot_with(machine.client, names.map(name => name.sent()))
  expect reply.status() == 201 and reply.json_at("order") == json.encode(order)
  expect reply.json_at("override") == match override?.device {
    some(device) =>
      json.object().put("device", device.name).put("applied", present.has(device)).finish()
    none => "null"
  }

  machine.pending = none
  @boots.push(Boot { id: reply.int_at("id"), rack, present, ignored, order, override })
}

fn Model.report(edit self, rack: Rack, pick: u8, outcome: Outcome) {
  edit reported = @boots[picked(@boots.size, pick) else return]
  status = lab.report(@machines[Int(rack)].client, reported.id, outcome.name).status()
  if reported.rack != rack {
    expect status == 404
  } else if reported.outcome is some(first) and first != outcome {
    expect status == 409
  } else {
    expect status == 204
    reported.outcome = outcome
  }
}

fn Model.replace_key(edit self, rack: Rack) {
  key = lab.new_key(@admin, rack.name)
  expect boot(@machines[Int(rack)].client, "usb disk null").status() == 401
  @machines[Int(rack)].client = with_key(key)
}

fn picked(count: Int, pick: u8) -> Int? {
  if count == 0 { none } else { count - 1 - pick % count }
}

// The cells of a boot's row on its machine's page, apart from the time.
fn Boot.row(self) -> List<Text> {
  override: Text = match @override {
    some(taken) if @present.has(taken.device) => "{taken.device.name} set by {taken.set_by.name}"
    some(taken) => "{taken.device.name} was absent, so not applied set by {taken.set_by.name}"
    none => ""
  }

  outcome: Text = match @outcome {
    some(:succeeded) => "Succeeded"
    some(:failed) => "Failed"
    none => "No report"
  }

  var devices = @present.map(device => device.name).join(", ")
  if not @ignored.is_empty() {
    devices.add(" Ignored: {@ignored.map(odd => "“{odd.shown}”").join(", ")}")
  }

  [copy devices.trim(), @order.join(", "), override, outcome]
}

fn Model.check_page(self, rack: Rack) {
  page = @admin.get("/machines/{rack.name}")
  expect page.body.contains(match @machines[Int(rack)].pending {
    some(pending) => "Pending override: <b>{pending.device.name}</b>"
    none => "No override is pending."
  })

  shown = if page.contains("No boots yet.") { [] } else { cells(page).map(row => copy row[1..]) }
  expect shown == @boots.filter(past => past.rack == rack).reversed().map(past => past.row())
}

test "every reply and both machines' pages agree with the model" (steps: Steps) {
  set_time_limit(5m)
  with_server(() => {
    admin = signed_in("admin")
    machines = Rack.all.map(rack => Machine { client: enroll(admin, rack.name, "disk") })
    var model = Model { admin, ann: lab.hire(admin, "ann"), machines }
    for step in steps {
      match step {
        :set_policy(rack, entries, fallback) => model.set_policy(rack, entries, fallback)
        :set_override(rack, device) => model.set_override(rack, device)
        :set_with_key(job) => model.set_with_key(job)
        :resend(pick) => model.resend(pick)
        :cancel(rack, pick) => model.cancel(rack, pick)
        :boot(rack, present) => model.boot(rack, present)
        :report(rack, pick, outcome) => model.report(rack, pick, outcome)
        :replace_key(rack) => model.replace_key(rack)
        :crash => {
          kill()
          start([])
        }
      }

      for rack in Rack.all { model.check_page(rack) }
    }

    // Whatever the steps left is handed out, to its own machine.
    for rack in Rack.all {
      model.boot(rack, Device.all.map(device => Name.plain(device)))
    }

    // No job sets a second one, now that there's room for it.
    for job in copy model.jobs_done { model.set_with_key(job) }
    for rack in Rack.all { model.check_page(rack) }
  })
}
