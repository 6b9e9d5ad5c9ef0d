import server/scenarios { TestClient, anonymous, kill, start, wait }
import server/test_db
import ./lab {
  boot, cannot_resume, cells, enroll, has_pending, order_of, report, resume_with, resumes,
  set_override, signed_in, with_server,
}
import ./story { Story }

with scenarios

const first_policy: Str = "usb else disk\nnetwork"

// The story is about c-1. The other machine, c-2, never boots.
fn Story.resume(self, present: Str) -> scenarios.Reply { lab.resume(@machines["c-1"], present) }

fn Story.set_policy(self, entries: Str, fallback: Str = "shell") {
  expect lab.set_policy(@admin, "c-1", entries, fallback).status() == 303
}

fn Story.resume_first_boot(self) -> Int {
  expect cannot_resume(@resume("disk network"), "never booted")
  expect @admin.get("/machines/c-1").contains("No boots yet.")

  a = @boot("c-1", "disk network", "disk network")
  expect resumes(@resume("disk network"), a, "disk network")
  reordered = resume_with(@machines["c-1"], ["network", "disk", "disk", "SanDisk Ultra"])
  expect resumes(reordered, a, "disk network")
  kill()
  start([])
  expect resumes(@resume("disk network"), a, "disk network")
  expect cells(@admin.get("/machines/c-1")).map(row => row[1..].join(" | "))
    == ["disk, network | disk, network |  | No report"]
  a
}

fn Story.change_devices(self, a: Int) {
  expect cannot_resume(@resume("disk"), "devices")
  expect cannot_resume(@resume("disk network cdrom"), "devices")
  expect resumes(@resume("disk network"), a, "disk network")
}

fn Story.edit_policy(self, a: Int) {
  @set_policy("{first_policy}\ncdrom")
  expect resumes(@resume("disk network"), a, "disk network")
  @set_policy("network\ndisk")
  expect cannot_resume(@resume("disk network"), "policy")
  @set_policy(first_policy)
  expect resumes(@resume("disk network"), a, "disk network")
}

fn Story.report_and_fall_back(self, a: Int) {
  @report("c-1", a, "succeeded")
  expect cannot_resume(@resume("disk network"), "report")
  b = @boot("c-1", "", "shell")
  expect resumes(@resume(""), b, "shell")
  @set_policy(first_policy, "rescue")
  expect cannot_resume(@resume(""), "policy")
  @set_policy(first_policy)
}

fn Story.boot_again(self) -> Int {
  c = @boot("c-1", "disk", "disk")
  expect cannot_resume(@resume(""), "devices")
  expect resumes(@resume("disk"), c, "disk")
  expect cells(@admin.get("/machines/c-1")).size == 3
  c
}

fn Story.refuse_others(self, c: Int) {
  expect cannot_resume(lab.resume(@machines["c-2"], "disk"), "never booted")
  expect lab.resume(anonymous(), "disk").status() == 401
  expect @machines["c-1"].post("/boots/resume", `{"present": ["disk", 7]}`).status() == 400
  rekeyed = lab.with_key(lab.new_key(@admin, "c-1"))
  expect @resume("disk").status() == 401
  expect resumes(lab.resume(rekeyed, "disk"), c, "disk")
}

test "a loader resumes its latest boot until the devices, the order or a report end that" {
  with_server(() => {
    story = Story(["c-1", "c-2"], first_policy)
    a = story.resume_first_boot()
    story.change_devices(a)
    story.edit_policy(a)
    story.report_and_fall_back(a)
    story.refuse_others(story.boot_again())
  })
}

test "an old boot can be resumed, and then reported on as usual" {
  with_server(() => {
    machine = enroll(signed_in("admin"), "rack-1", "disk")
    id = lab.boot_with(machine, ["disk", "USB", "disk"]).int_at("id")
    kill()
    wait(400 * 24h)
    start([])
    before = test_db.rows("select * from boot")
    expect resumes(lab.resume(machine, "disk"), id, "disk")
    expect cannot_resume(lab.resume(machine, "usb"), "devices")
    expect test_db.rows("select * from boot") == before

    expect report(machine, id, "failed", "no kernel").status() == 204
    expect cannot_resume(lab.resume(machine, "disk"), "report")
  })
}

test "a boot that applied an override can't be resumed, but the next one can" {
  // With "disk", the policy alone would give the same order.
  device = each("installer", "disk")
  with_server(() => {
    admin = signed_in("admin")
    machine = enroll(admin, "rack-1", "disk")
    _ = set_override(admin, "rack-1", device)
    expect boot(machine, "disk installer").text_at("order.0") == device
    expect cannot_resume(lab.resume(machine, "disk installer"), "override")

    id = boot(machine, "disk installer").int_at("id")
    expect resumes(lab.resume(machine, "disk installer"), id, "disk")
  })
}

test "a boot whose override's device was absent is resumed without the override" {
  with_server(() => {
    admin = signed_in("admin")
    machine = enroll(admin, "rack-1", "disk")
    _ = set_override(admin, "rack-1", "installer")
    id = boot(machine, "disk").int_at("id")
    expect resumes(lab.resume(machine, "disk"), id, "disk")
    expect cannot_resume(lab.resume(machine, "disk installer"), "devices")
  })
}

test "a pending override stops a resume until it's canceled, and is left for the next boot" {
  with_server(() => {
    admin = signed_in("admin")
    machine = enroll(admin, "d-1", "disk")
    id = boot(machine, "disk installer").int_at("id")
    cancel = set_override(admin, "d-1", "installer")
    for present in ["disk installer", "disk installer", "installer"] {
      expect cannot_resume(lab.resume(machine, present), "pending")
    }

    expect has_pending(admin, "d-1") and cells(admin.get("/machines/d-1")).size == 1
    expect lab.submit(admin, cancel).status() == 303
    expect resumes(lab.resume(machine, "disk installer"), id, "disk")

    lab.start_round(admin, "w4", "d-1")
    expect cannot_resume(lab.resume(machine, "disk installer"), "pending")
    expect order_of(boot(machine, "disk installer")) == "installer disk"
    expect cannot_resume(lab.resume(machine, "disk installer"), "applied an override")
  })
}

test "a resume refuses a bad key or body just as a boot request does" {
  with_server(() => {
    admin = signed_in("admin")
    replaced = enroll(admin, "rack-1", "disk")
    machine = lab.with_key(lab.new_key(admin, "rack-1"))
    good = `{"present": ["disk"]}`
    requests: List<(TestClient, Text, Int)> = [
      (anonymous(), good, 401),
      (admin, good, 401),
      (replaced, good, 401),
      (machine, "disk", 400),
      (machine, "\{}", 400),
      (machine, `{"present": ["disk", 7]}`, 400),
      (machine, `{"present": ["disk"], "id": 1}`, 400),
      (machine, "\{\"present\": [{"\"disk\",".repeat(1_000)}\"disk\"]}", 400),
      (machine, "\{\"present\": [\"{"X".repeat(4 << 20)}\"]}", 413),
    ]
    for (client, body, status) in requests {
      (booted, resumed) = (client.post("/boots", body), client.post("/boots/resume", body))
      expect booted.status() == status and resumed.status() == status
      expect resumed.body == booted.body
    }

    id = boot(machine, "disk").int_at("id")
    expect resumes(lab.resume(machine, "disk {"{"X".repeat(200)} ".repeat(999)}"), id, "disk")
  })
}
