// The server against a plain model, which is written from SPEC.md and NOTES.md and shares no code
// with it.
import json
import server/scenarios { TestClient, kill, start }
import ./lab { boot, cells, enroll, signed_in, submit, with_key, with_server }

with scenarios

// There are few of each, so that steps often meet. `null` is a word in both SQL and JSON.
type Rack = left | right
type Device = usb | disk | null
type Outcome = succeeded | failed
type Person = admin | ann
type JobKey = first | second
type RoundName = monday | friday

table Racks | typed: Str    | racks: [Rack] {
  left      | "left"        | [:left]
  right     | "right"       | [:right]
  both      | "right\nleft" | [:left, :right]
}

data Entry { device: Device, fallback: Device? }
type Entries = List<Entry> where it.size <= 4
type Present = List<Name> where it.size <= 5

// What a machine calls one of its devices. No policy could list an odd name.
type Name = plain(Device) | odd(Odd)

table Odd  | sent: Str | shown: Str {
  capitals | "USB"     | "USB"
  spaced   | "disk "   | "disk "
  empty    | ""        | ""
  control  | "usb\0"   | "usb?"
}

fn Name.sent(self) -> Text {
  match self {
    :plain(device) => device.name
    :odd(odd) => odd.sent
  }
}

// A script's request for an override.
data Job { sender: Person, key: JobKey, rack: Rack, device: Device }

// A `u8` picks one of the jobs, overrides, boots or rounds so far, counting back from the latest.
type Step =
  | set_policy(Rack, Entries, Device)
  | set_override(Rack, Device)
  | set_with_key(Job)
  | resend(u8)
  | cancel(Rack, u8)
  | boot(Rack, Present)
  | resume(Rack, Present)
  | report(Rack, u8, Outcome)
  | replace_key(Rack)
  | start_round(RoundName, Racks, Device)
  | retry(u8, Racks, is_stale: Bool)
  | cancel_round(u8)
  | crash

// A machine's page lists 20 boots.
type Steps = List<Step> where it.size <= 18

data Override { id: Text, device: Device, set_by: Person, round: RoundName? }

data Round {
  name: RoundName,
  device: Device,
  boots_before: Int,                // how many the lab had had when it started
  latest: Map<Rack, Text> = Map(),  // the id of each machine's latest override in it
  retries: Int = 0,
}

data Machine {
  client: TestClient,
  entries: List<Entry> = [Entry { device: :disk, fallback: none }],
  fallback: Text = "shell",
  pending: Override? = none,
}

data Boot {
  id: Int,
  rack: Rack,
  present: List<Device>,
  ignored: List<Odd>,
  order: List<Text>,
  override: Override?,
  outcome: Outcome? = none,
}

data Model {
  admin: TestClient,
  ann: TestClient,
  machines: List<Machine>,
  override_ids: List<Text> = [],
  boots: List<Boot> = [],
  jobs_sent: List<Job> = [],
  jobs_done: List<Job> = [],
  rounds: List<Round> = [],
}

fn Machine.order(self, override: Device?, present: [Device]) -> List<Text> {
  var wanted: List<Device?> = [override]
  for entry in @entries {
    wanted.push(if present.has(entry.device) { entry.device } else { entry.fallback })
  }

  var order = List<Text>()
  for device in wanted {
    if device is some(found) and present.has(found) { order.push_unique(found.name) }
  }

  if order.is_empty() { [@fallback] } else { order }
}

fn Model.set_policy(edit self, rack: Rack, entries: [Entry], fallback: Device) {
  lines = entries.map(entry => match entry.fallback {
    some(other) => "{entry.device.name} else {other.name}"
    none => "{entry.device.name}"
  })

  expect lab.set_policy(@admin, rack.name, lines.join("\n"), fallback.name).status() == 303
  @machines[Int(rack)].entries = copy entries
  @machines[Int(rack)].fallback = fallback.name
}

fn Model.set_override(edit self, rack: Rack, device: Device) {
  is_free = @machines[Int(rack)].pending is none
  reply = lab.try_override(@admin, rack.name, device.name)
  expect if is_free {
    lab.redirects_to(reply, "/machines/{rack.name}")
  } else {
    reply.status() == 409
  }

  if is_free { @note_override(rack, device, :admin) }
}

fn Model.set_with_key(edit self, job: Job) {
  @jobs_sent.push(job)
  sender = lab.keyed(if job.sender is :ann { @ann } else { @admin }, job.key.name)
  status = lab.try_override(sender, job.rack.name, job.device.name).status()
  if @jobs_done.first_where(done => done.sender == job.sender and done.key == job.key)
      is some(done) {
    expect status == if done == job { 303 } else { 409 }
  } else if @machines[Int(job.rack)].pending is not none {
    expect status == 409
  } else {
    expect status == 303
    @jobs_done.push(job)
    @note_override(job.rack, job.device, job.sender)
  }
}

fn Model.resend(edit self, pick: u8) {
  @set_with_key(@jobs_sent[picked(@jobs_sent.size, pick) else return])
}

fn Model.note_override(
  edit self,
  rack: Rack,
  device: Device,
  set_by: Person,
  round: RoundName? = none,
) {
  id = lab.between(@admin.get("/machines/{rack.name}").body, "/override/", "/cancel")
  expect not @override_ids.has(id)
  @override_ids.push(id)
  @machines[Int(rack)].pending = Override { id, device, set_by, round }
}

fn Model.cancel(edit self, rack: Rack, pick: u8) {
  id = @override_ids[picked(@override_ids.size, pick) else return]
  is_pending = @machines[Int(rack)].pending?.id == some(id)
  reply = submit(@admin, "/machines/{rack.name}/override/{id}/cancel")
  expect reply.status() == if is_pending { 303 } else { 409 }
  if is_pending { @machines[Int(rack)].pending = none }
}

fn sort_out(names: [Name]) -> (List<Device>, List<Odd>) {
  var present = List<Device>(), ignored = List<Odd>()
  for name in names {
    match name {
      :plain(device) => present.push(device)
      :odd(odd) => ignored.push(odd)
    }
  }

  (present, ignored)
}

fn Model.boot(edit self, rack: Rack, names: [Name]) {
  (present, ignored) = sort_out(names)
  edit machine = @machines[Int(rack)]
  (order, override) = (machine.order(machine.pending?.device, present), copy machine.pending)
  reply = lab.boot_with(machine.client, names.map(name => name.sent()))
  expect reply.status() == 201 and reply.json_at("order") == json.encode(order)
  expect reply.json_at("override") == match override?.device {
    some(device) =>
      json.object().put("device", device.name).put("applied", present.has(device)).finish()
    none => "null"
  }

  machine.pending = none
  @boots.push(Boot { id: reply.int_at("id"), rack, present, ignored, order, override })
}

fn Model.resume(self, rack: Rack, names: [Name]) {
  present = sort_out(names).0
  machine = @machines[Int(rack)]
  reply = lab.resume_with(machine.client, names.map(name => name.sent()))
  if @boots.last_where(past => past.rack == rack) is some(latest)
      and machine.pending is none
      and latest.outcome is none
      and not (latest.override is some(taken) and latest.present.has(taken.device))
      and Device.all.all(device => present.has(device) == latest.present.has(device))
      and machine.order(none, present) == latest.order {
    expect lab.resumes(reply, latest.id, latest.order.join(" "))
  } else {
    expect reply.status() == 409 and reply.text_at("error") == "cannot_resume"
  }
}

// A generated list seldom has just the devices of the machine's latest boot.
fn Model.resume_latest(self, rack: Rack) {
  latest = @boots.last_where(past => past.rack == rack) else return
  @resume(rack, latest.present.reversed().map(device => Name.plain(device)))
}

fn Model.report(edit self, rack: Rack, pick: u8, outcome: Outcome) {
  edit reported = @boots[picked(@boots.size, pick) else return]
  status = lab.report(@machines[Int(rack)].client, reported.id, outcome.name).status()
  if reported.rack != rack {
    expect status == 404
  } else if reported.outcome is some(first) and first != outcome {
    expect status == 409
  } else {
    expect status == 204
    reported.outcome = outcome
  }
}

fn Model.replace_key(edit self, rack: Rack) {
  key = lab.new_key(@admin, rack.name)
  expect boot(@machines[Int(rack)].client, "usb disk null").status() == 401
  @machines[Int(rack)].client = with_key(key)
}

fn Model.is_free(self, rack: Rack) -> Bool { @machines[Int(rack)].pending is none }

fn Model.start_round(edit self, name: RoundName, chosen: Racks, device: Device) {
  is_allowed = @rounds.all(round => round.name != name) and chosen.racks.all(rack => @is_free(rack))
  reply = submit(@admin, "/rounds", [
    ("name", name.name),
    ("device", device.name),
    ("machines", chosen.typed),
  ])
  expect reply.status() == if is_allowed { 303 } else { 409 }
  if not is_allowed { return }
  @rounds.push(Round { name, device, boots_before: @boots.size })
  @note_round(@rounds.size - 1, chosen, :admin)
}

fn Model.retry(edit self, pick: u8, chosen: Racks, is_stale: Bool) {
  at = picked(@rounds.size, pick) else return
  round = copy @rounds[at]
  retries = if not is_stale {
    round.retries
  } else if round.retries == 0 {
    1
  } else {
    round.retries - 1
  }

  status = lab.retry(@ann, round.name.name, chosen.typed, retries).status()
  if chosen.racks.any(rack => not round.latest.has(rack)) {
    expect status == 400
  } else if is_stale
      or chosen.racks.any(rack => not @is_free(rack) or @state(round, rack) == "Succeeded")
      or chosen.racks.any(rack => @is_done(round, rack)) {
    expect status == 409
  } else {
    expect status == 303
    @rounds[at].retries += 1
    @note_round(at, chosen, :ann)
  }
}

fn Model.note_round(edit self, at: Int, chosen: Racks, set_by: Person) {
  for rack in chosen.racks {
    @note_override(rack, @rounds[at].device, set_by, @rounds[at].name)
    @rounds[at].latest[rack] = @override_ids.last() else panic("one was just noted")
  }
}

fn Model.cancel_round(edit self, pick: u8) {
  name = @rounds[picked(@rounds.size, pick) else return].name
  expect submit(@admin, "/rounds/{name.name}/cancel").status() == 303
  for edit machine in @machines {
    if machine.pending is some(pending) and pending.round == some(name) { machine.pending = none }
  }
}

// Empty if the machine isn't in the round.
fn Model.state(self, round: Round, rack: Rack) -> Text {
  id = round.latest.get(rack) else return ""
  if @machines[Int(rack)].pending?.id == some(id) { return "Waiting" }
  taken = @boots.first_where(past => past.override?.id == some(id)) else return "Canceled"
  if not taken.present.has(round.device) { "Device absent" } else { taken.row()[3] }
}

fn Model.is_done(self, round: Round, rack: Rack) -> Bool {
  var is_done = false
  for past in @boots[round.boots_before..] {
    if past.rack == rack
        and past.override?.device == some(round.device)
        and past.present.has(round.device) {
      is_done = past.outcome == some(:succeeded)
    }
  }

  is_done
}

fn Model.check_round(self, round: Round) {
  var rows = List<Text>(), counts = List<Text>(), suggested = List<Text>(), marked = List<Text>()
  for state in ["Failed", "Device absent", "No report", "Waiting", "Canceled", "Succeeded"] {
    racks = Rack.all.filter(rack => @state(round, rack) == state)
    counts.push("{racks.size} {state}")
    for rack in racks {
      rows.push("{rack.name} {state}")
      is_done = @is_done(round, rack)
      if is_done and state != "Succeeded" { marked.push(rack.name) }
      if not is_done and state is "Failed" | "Device absent" { suggested.push(rack.name) }
    }
  }

  name = round.name.name
  shown = cells(@admin.get("/rounds/{name}"))
  expect shown.map(row => row[..2].join(" ")) == rows
  expect shown.filter(row => row[2].contains("Already done")).map(row => copy row[0]) == marked
  expect lab.retry_form(@admin, name) == (suggested.join("\n"), "{round.retries}")
  expect cells(@admin.get("/rounds")).any(row => row[0] == name and row[3] == counts.join(", "))
}

fn picked(count: Int, pick: u8) -> Int? {
  if count == 0 { none } else { count - 1 - pick % count }
}

// The cells of a boot's row on its machine's page, apart from the time.
fn Boot.row(self) -> List<Text> {
  var override: Text = match @override {
    some(taken) if @present.has(taken.device) => "{taken.device.name} set by {taken.set_by.name}"
    some(taken) => "{taken.device.name} was absent, so not applied set by {taken.set_by.name}"
    none => ""
  }

  if @override is some(taken) and taken.round is some(round) {
    override.add(" in round {round.name}")
  }

  outcome: Text = match @outcome {
    some(:succeeded) => "Succeeded"
    some(:failed) => "Failed"
    none => "No report"
  }

  var devices = @present.map(device => device.name).join(", ")
  if not @ignored.is_empty() {
    devices.add(" Ignored: {@ignored.map(odd => "“{odd.shown}”").join(", ")}")
  }

  [copy devices.trim(), @order.join(", "), override, outcome]
}

fn Model.check_page(self, rack: Rack) {
  page = @admin.get("/machines/{rack.name}")
  expect page.body.contains(match @machines[Int(rack)].pending {
    some(pending) => "Pending override: <b>{pending.device.name}</b>"
    none => "No override is pending."
  })

  shown = if page.contains("No boots yet.") { [] } else { cells(page).map(row => copy row[1..]) }
  expect shown == @boots.filter(past => past.rack == rack).reversed().map(past => past.row())
}

test "every reply and every page agrees with the model" (steps: Steps) {
  set_time_limit(10m)
  agrees(steps)
}

// Among all the other steps, one machine's seldom line up.
type RoundStep =
  | take_override(Rack, is_present: Bool, Outcome?)
  | report(Rack, u8, Outcome)
  | retry(Racks, is_stale: Bool)
  | cancel
  | set_by_hand(Rack)

type RoundSteps = List<RoundStep> where it.size <= 8

test "a round that's under way agrees with the model" (steps: RoundSteps) {
  set_time_limit(10m)
  var all: List<Step> = [:start_round(:monday, :both, :usb)]
  for step in steps {
    match step {
      :take_override(rack, is_present, outcome) => {
        all.push(:boot(rack, [:plain(if is_present { :usb } else { :disk })]))
        if outcome is some(reported) { all.push(:report(rack, 0, reported)) }
      }
      :report(rack, pick, outcome) => all.push(:report(rack, pick, outcome))
      :retry(chosen, is_stale) => all.push(:retry(0, chosen, is_stale))
      :cancel => all.push(:cancel_round(0))
      :set_by_hand(rack) => all.push(:set_override(rack, :usb))
    }
  }

  agrees(all)
}

// Where a machine's override comes from.
type Source = by_hand(Device) | second_round(Device) | retry(u8)

// One machine is given an override and boots, or reports late on an earlier boot.
type Visit = reimage(Source, is_usb_absent: Bool, Outcome?) | report(u8, Outcome)
type Visits = List<Visit> where it.size <= 5

test "a machine that's reimaged in and out of rounds agrees with the model" (
  earlier: Outcome?,
  visits: Visits,
) {
  set_time_limit(10m)
  var all: List<Step> = [:set_override(:left, :usb), :boot(:left, [:plain(:usb)])]
  if earlier is some(reported) { all.push(:report(:left, 0, reported)) }
  all.append([:start_round(:monday, :both, :usb), :cancel_round(0)])
  for visit in visits {
    match visit {
      :reimage(source, is_usb_absent, outcome) => {
        all.push(match source {
          :by_hand(device) => :set_override(:left, device)
          :second_round(device) => :start_round(:friday, :left, device)
          :retry(pick) => :retry(pick, :left, false)
        })

        all.push(:boot(:left, [:plain(:disk), :plain(if is_usb_absent { :null } else { :usb })]))
        if outcome is some(reported) { all.push(:report(:left, 0, reported)) }
      }
      :report(pick, outcome) => all.push(:report(:left, pick, outcome))
    }
  }

  all.append([:retry(1, :both, false), :retry(0, :left, false)])
  agrees(all)
}

fn agrees(steps: [Step]) {
  with_server(() => {
    admin = signed_in("admin")
    machines = Rack.all.map(rack => Machine { client: enroll(admin, rack.name, "disk") })
    var model = Model { admin, ann: lab.hire(admin, "ann"), machines }
    for step in steps {
      match step {
        :set_policy(rack, entries, fallback) => model.set_policy(rack, entries, fallback)
        :set_override(rack, device) => model.set_override(rack, device)
        :set_with_key(job) => model.set_with_key(job)
        :resend(pick) => model.resend(pick)
        :cancel(rack, pick) => model.cancel(rack, pick)
        :boot(rack, present) => model.boot(rack, present)
        :resume(rack, present) => model.resume(rack, present)
        :report(rack, pick, outcome) => model.report(rack, pick, outcome)
        :replace_key(rack) => model.replace_key(rack)
        :start_round(name, chosen, device) => model.start_round(name, chosen, device)
        :retry(pick, chosen, is_stale) => model.retry(pick, chosen, is_stale)
        :cancel_round(pick) => model.cancel_round(pick)
        :crash => {
          kill()
          start([])
        }
      }

      for rack in Rack.all { model.resume_latest(rack) }
      for rack in Rack.all { model.check_page(rack) }
      for round in model.rounds { model.check_round(round) }
    }

    // Whatever the steps left is handed out, to its own machine.
    for rack in Rack.all {
      model.boot(rack, Device.all.map(device => Name.plain(device)))
    }

    // No job sets a second one, now that there's room for it.
    for job in copy model.jobs_done { model.set_with_key(job) }
    for rack in Rack.all { model.check_page(rack) }
  })
}
