// Simultaneous requests about one machine or one round.
import sql
import tasks
import server/scenarios { Reply, TestClient }
import server/test_db
import ./lab {
  all_pending, boot, boots_with_override, enroll, has_pending, order_of, set_override, signed_in,
  submit, with_server,
}

with scenarios

// A request takes 25 to 80 ms here, so the head starts put each one's commit inside the other.
fn race<A: Owned, B: Owned>(first: concurrent fn() -> A, second: concurrent fn() -> B) -> (A, B) {
  head_start = each(-30ms, -15ms, 0ms, 15ms, 30ms)
  simulate(
    only: [],
    () => tasks.all(() => after(-head_start, first), () => after(head_start, second)),
  )
}

fn after<T>(delay: Duration, work: concurrent fn() -> T) -> T {
  if delay > 0ms { _ = tasks.sleep(delay) }
  work()
}

test "of several requests at once, exactly one gets the override" {
  set_time_limit(120s)
  with_server(() => {
    admin = signed_in("admin")
    machine = enroll(admin, "rack-1", "disk")
    _ = set_override(admin, "rack-1", "usb")
    replies = simulate(only: [], () => tasks.map_index(3, _ => boot(machine, "disk usb")))
    expect replies.map(order_of).sorted() == ["disk", "disk", "usb disk"]
    expect replies.count(reply => reply.json_at("override") != "null") == 1
    expect boots_with_override() == 1 and not has_pending(admin, "rack-1")
  })
}

test "a cancel that races a boot succeeds only if the machine didn't get the override" {
  set_time_limit(120s)
  with_server(() => {
    admin = signed_in("admin")
    machine = enroll(admin, "rack-1", "disk")
    cancel = set_override(admin, "rack-1", "usb")
    (canceled, booted) = race(() => submit(admin, cancel), () => boot(machine, "disk usb"))
    expect (canceled.status(), order_of(booted)) is (303, "disk") | (409, "usb disk")
    expect not has_pending(admin, "rack-1")
  })
}

test "of two overrides that race each other and a boot, each accepted one is handed out once" {
  set_time_limit(120s)
  with_server(() => {
    admin = signed_in("admin")
    machine = enroll(admin, "rack-1", "disk")
    (usb, dvd, during) = simulate(
      only: [],
      () => tasks.all(
        () => lab.try_override(admin, "rack-1", "usb").status(),
        () => lab.try_override(admin, "rack-1", "dvd").status(),
        () => order_of(boot(machine, "disk dvd usb")),
      ),
    )
    orders = [during, order_of(boot(machine, "disk dvd usb"))]
    expect (usb, dvd) is (303, 303) | (303, 409) | (409, 303)
    expect orders.has("usb disk") == (usb == 303) and orders.has("dvd disk") == (dvd == 303)
    expect order_of(boot(machine, "disk dvd usb")) == "disk"
  })
}

test "repeats of one idempotency key that race each other and a boot set one override" {
  set_time_limit(120s)
  with_server(() => {
    admin = signed_in("admin")
    machine = enroll(admin, "rack-1", "disk")
    job = lab.keyed(admin, "job-1")
    (statuses, during) = race(
      () => tasks.map_index(3, _ => lab.try_override(job, "rack-1", "usb").status()),
      () => order_of(boot(machine, "disk usb")),
    )
    expect statuses == [303, 303, 303]
    expect [during, order_of(boot(machine, "disk usb"))].sorted() == ["disk", "usb disk"]
  })
}

test "of two requests for different machines that race with one idempotency key, one is refused" {
  set_time_limit(120s)
  with_server(() => {
    admin = signed_in("admin")
    for name in ["rack-1", "rack-2"] { lab.add_machine(admin, name, "disk") }
    job = lab.keyed(admin, "job-1")
    (first, second) = race(
      () => lab.try_override(job, "rack-1", "usb").status(),
      () => lab.try_override(job, "rack-2", "usb").status(),
    )
    expect (first, second) is (303, 409) | (409, 303)
    expect has_pending(admin, "rack-1") == (first == 303)
    expect has_pending(admin, "rack-2") == (second == 303)
  })
}

test "a boot that races a policy edit gets its override, and all of one policy" {
  set_time_limit(120s)
  with_server(() => {
    admin = signed_in("admin")
    machine = enroll(admin, "rack-1", "disk\nnetwork")
    _ = set_override(admin, "rack-1", "usb")
    (edited, booted) = race(
      () => lab.set_policy(admin, "rack-1", "network\ndvd"),
      () => boot(machine, "disk dvd network usb"),
    )
    expect edited.status() == 303
    if booted.contains("dvd") {
      expect order_of(booted) == "usb network dvd"
    } else {
      expect order_of(booted) == "usb disk network"
    }

    // Neither saved its stale copy of the plan over the other's.
    expect order_of(boot(machine, "disk dvd network usb")) == "network dvd"
  })
}

test "of two pages that save different policies at once, one is saved and the other refused" {
  set_time_limit(120s)
  with_server(() => {
    admin = signed_in("admin")
    lab.add_machine(admin, "rack-1", "disk")
    form = lab.open_policy(admin, "rack-1")
    (entries, fallback) = race(
      () => lab.save(admin, lab.OpenForm { ..form, entries: "usb" }),
      () => lab.save(admin, lab.OpenForm { ..form, fallback: "rescue" }),
    )
    if entries.status() == 303 {
      expect fallback.status() == 409 and fallback.body.contains("Saved: usb ")
      expect lab.first_policy(admin) == "usb (fallback: shell)"
    } else {
      expect entries.status() == 409 and fallback.status() == 303
      expect lab.first_policy(admin) == "disk (fallback: rescue)"
    }
  })
}

test "a boot that races the replacing of its key takes the override only if it's answered" {
  set_time_limit(120s)
  with_server(() => {
    admin = signed_in("admin")
    replaced = enroll(admin, "rack-1", "disk")
    _ = set_override(admin, "rack-1", "usb")
    (key, booted) = race(() => lab.new_key(admin, "rack-1"), () => boot(replaced, "disk usb"))
    expect boot(replaced, "disk usb").status() == 401
    next = order_of(boot(lab.with_key(key), "disk usb"))
    if booted.status() == 401 {
      expect next == "usb disk"
    } else {
      expect order_of(booted) == "usb disk" and next == "disk"
    }
  })
}

// Someone with a stolen key could open a request, and hold back its body until an override is set.
test "a request that signed in before its key was replaced can't boot or report afterward" {
  // The transaction refuses the first. After a longer wait, the server library refuses it sooner.
  (held_for, code) = each((1s, "key_ended"), (10s, "bad_key"))
  with_server(() => {
    admin = signed_in("admin")
    machine = enroll(admin, "rack-1", "disk")
    id = boot(machine, "disk").int_at("id")
    slow = machine.with_slow_body(held_for)
    (booted, reported, key) = tasks.all(
      () => boot(slow, "disk usb"),
      () => lab.report(slow, id, "failed"),
      () => {
        _ = tasks.sleep(100ms)
        key = lab.new_key(admin, "rack-1")
        _ = set_override(admin, "rack-1", "usb")
        key
      },
    )
    expect booted.status() == 401 and booted.text_at("error") == code
    expect reported.status() == 401 and reported.text_at("error") == code
    expect order_of(boot(lab.with_key(key), "disk usb")) == "usb disk"
    expect lab.report(lab.with_key(key), id, "succeeded").status() == 204
  })
}

test "of two different reports of one boot at once, one is saved whole and the other refused" {
  set_time_limit(120s)
  with_server(() => {
    machine = enroll(signed_in("admin"), "rack-1", "disk")
    id = boot(machine, "disk").int_at("id")
    (good, bad) = race(
      () => lab.report(machine, id, "succeeded"),
      () => lab.report(machine, id, "failed", "no kernel"),
    )
    saved = test_db.rows("select outcome, detail from boot")
    if good.status() == 204 {
      expect bad.text_at("error") == "already_reported" and saved == [["succeeded", ""]]
    } else {
      expect good.text_at("error") == "already_reported" and bad.status() == 204
      expect saved == [["failed", "no kernel"]]
    }
  })
}

test "resumes that race a boot get neither its override nor the order before it" {
  set_time_limit(120s)
  with_server(() => {
    admin = signed_in("admin")
    machine = enroll(admin, "rack-1", "disk")
    _ = boot(machine, "disk usb")
    _ = set_override(admin, "rack-1", "usb")
    (resumed, booted) = race(
      () => tasks.map_index(2, _ => lab.resume(machine, "disk usb")),
      () => boot(machine, "disk usb"),
    )
    expect order_of(booted) == "usb disk"
    expect resumed.all(reply => lab.cannot_resume(reply, "override"))
    expect test_db.rows("select id from boot").size == 2
  })
}

test "a resume that races a report, a policy edit or a round ends as if one came first" {
  set_time_limit(120s)
  rival = each("report", "policy", "pending")
  with_server(() => {
    admin = signed_in("admin")
    machine = enroll(admin, "rack-1", "disk\nusb")
    id = boot(machine, "disk usb").int_at("id")
    (resumed, _) = race(
      () => lab.resume(machine, "disk usb"),
      () => if rival == "report" {
        expect lab.report(machine, id, "failed").status() == 204
      } else if rival == "policy" {
        expect lab.set_policy(admin, "rack-1", "usb\ndisk").status() == 303
      } else {
        lab.start_round(admin, "week-2", "rack-1")
      },
    )
    expect lab.resumes(resumed, id, "disk usb") or lab.cannot_resume(resumed, rival)
    expect lab.cannot_resume(lab.resume(machine, "disk usb"), rival)
  })
}

test "a resume that signed in before its key was replaced is refused as a boot is" {
  (held_for, code) = each((1s, "key_ended"), (10s, "bad_key"))
  with_server(() => {
    admin = signed_in("admin")
    machine = enroll(admin, "rack-1", "disk")
    _ = boot(machine, "disk")
    (resumed, _) = tasks.all(
      () => lab.resume(machine.with_slow_body(held_for), "disk"),
      () => after(100ms, () => lab.new_key(admin, "rack-1")),
    )
    expect resumed.status() == 401 and resumed.text_at("error") == code
  })
}

test "of two rounds that start at once and share a machine, one gets all and the other none" {
  set_time_limit(5m)
  with_server(() => {
    admin = signed_in("admin")
    for name in ["a-1", "a-2", "a-3"] { lab.add_machine(admin, name, "disk") }
    (left, right) = race(
      () => lab.try_round(admin, "left", "a-1 a-2"),
      () => lab.try_round(admin, "right", "a-2 a-3"),
    )
    (winner, loser, refused, machines): (Str, Str, Reply, [Str]) = if left.status() == 303 {
      ("left", "right", right, ["a-1", "a-2"])
    } else {
      ("right", "left", left, ["a-2", "a-3"])
    }

    expect (left.status(), right.status()) is (303, 409) | (409, 303)
    expect lab.refusal(refused).1 == ["a-2 already has an override pending."]
    expect all_pending() == machines.map(name => "{name} installer")
    expect lab.linked_rounds(admin.get("/")) == [winner, winner]
    expect admin.get("/rounds/{loser}").status() == 404
  })
}

test "of two rounds that start at once with one name, one sets nothing" {
  set_time_limit(5m)
  with_server(() => {
    admin = signed_in("admin")
    for name in ["a-1", "a-2"] { lab.add_machine(admin, name, "disk") }
    statuses = race(
      () => lab.try_round(admin, "week-2", "a-1").status(),
      () => lab.try_round(admin, "week-2", "a-2").status(),
    )
    expect statuses is (303, 409) | (409, 303)
    expect all_pending() == [if statuses.0 == 303 { "a-1 installer" } else { "a-2 installer" }]
  })
}

test "a round that races an override never replaces it, or is replaced" {
  set_time_limit(5m)
  with_server(() => {
    admin = signed_in("admin")
    for name in ["a-1", "a-2"] { lab.add_machine(admin, name, "disk") }
    statuses = race(
      () => lab.try_round(admin, "week-2", "a-*").status(),
      () => lab.try_override(admin, "a-2", "usb").status(),
    )
    if statuses.0 == 303 {
      expect statuses.1 == 409 and all_pending() == ["a-1 installer", "a-2 installer"]
    } else {
      expect statuses == (409, 303) and all_pending() == ["a-2 usb"]
    }
  })
}

test "a round's cancel that races a boot and a new override only cancels what the boot didn't take" {
  set_time_limit(5m)
  with_server(() => {
    admin = signed_in("admin")
    machine = enroll(admin, "a-1", "disk")
    lab.start_round(admin, "week-2", "a-1")
    (canceled, (order, set)) = race(
      () => submit(admin, "/rounds/week-2/cancel").status(),
      () => (
        order_of(boot(machine, "disk installer")),
        lab.try_override(admin, "a-1", "usb").status(),
      ),
    )
    expect canceled == 303 and set == 303 and all_pending() == ["a-1 usb"]
    state = lab.cells(admin.get("/rounds/week-2"))[0][1]
    expect (order, state) is ("installer disk", "No report") | ("disk", "Canceled")
  })
}

test "of two retries with one number at once, one sets nothing" {
  set_time_limit(5m)
  with_server(() => {
    admin = signed_in("admin")
    for name in ["a-1", "a-2"] { lab.add_machine(admin, name, "disk") }
    lab.start_round(admin, "week-2", "a-*")
    _ = submit(admin, "/rounds/week-2/cancel")
    statuses = race(
      () => lab.retry(admin, "week-2", "a-1", 0).status(),
      () => lab.retry(admin, "week-2", "a-2", 0).status(),
    )
    expect statuses is (303, 409) | (409, 303)
    expect all_pending() == [if statuses.0 == 303 { "a-1 installer" } else { "a-2 installer" }]
    expect lab.retry_form(admin, "week-2").1 == "1"
  })
}

test "a retry that races a report never reimages a machine that was shown as Succeeded" {
  set_time_limit(5m)
  with_server(() => {
    admin = signed_in("admin")
    machine = enroll(admin, "a-1", "disk")
    lab.start_round(admin, "week-2", "a-1")
    id = boot(machine, "disk installer").int_at("id")
    (retried, shown) = race(
      () => lab.retry(admin, "week-2", "a-1", 0).status(),
      () => {
        expect lab.report(machine, id, "succeeded").status() == 204
        lab.round_rows(admin, "week-2").join(", ")
      },
    )
    expect (retried, shown) is (303, "a-1 Waiting Already done") | (409, "a-1 Succeeded")
    expect has_pending(admin, "a-1") == (retried == 303)
  })
}

// Holds a lock for a second, to keep a gap open that's too short for a head start to find.
fn hold(lock: sql.Statement) { _ = lab.execute(lock, held_for: 1s) }

test "a report that comes while a retry is held up waits for it" {
  with_server(() => {
    admin = signed_in("admin")
    machine = enroll(admin, "a-1", "disk")
    lab.start_round(admin, "week-2", "a-1")
    id = boot(machine, "disk installer").int_at("id")
    (_, retried, shown) = tasks.all(
      () => hold("select 1 from round_override for update"),
      () => after(200ms, () => lab.retry(admin, "week-2", "a-1", 0).status()),
      () => after(400ms, () => {
        expect lab.report(machine, id, "succeeded").status() == 204
        lab.round_rows(admin, "week-2")
      }),
    )
    expect retried == 303 and shown == ["a-1 Waiting Already done"]
  })
}

test "a retry that's held up spares a machine that was mended meanwhile" {
  // Either its whole reimage comes after the retry has read the round, or just the report does.
  has_booted = each(false, true)
  with_server(() => {
    admin = signed_in("admin")
    machine = canceled_in_round(admin)
    early: Int? = if has_booted { reimage_by_hand(admin, machine) } else { none }
    (_, retried, _) = tasks.all(
      () => hold("select 1 from round_override for update"),
      () => after(100ms, () => lab.retry(admin, "week-2", "a-1", 0)),
      () => after(300ms, () => {
        id = early else reimage_by_hand(admin, machine)
        expect lab.report(machine, id, "succeeded").status() == 204
      }),
    )
    expect all_pending() == [] and lab.refusal(retried) == (409, ["a-1 is already done."])
    expect lab.round_rows(admin, "week-2") == ["a-1 Canceled Already done"]
    expect lab.retry_form(admin, "week-2") == ("", "0")
  })
}

test "a retry waits for a success that's being saved, from outside its round" {
  with_server(() => {
    admin = signed_in("admin")
    _ = reimage_by_hand(admin, canceled_in_round(admin))
    (_, retried) = tasks.all(
      () => hold("update boot set outcome = 'succeeded'"),
      () => after(200ms, () => lab.retry(admin, "week-2", "a-1", 0)),
    )
    expect all_pending() == [] and lab.refusal(retried) == (409, ["a-1 is already done."])
  })
}

// Returns a-1, which week-2 shows as Canceled.
fn canceled_in_round(technician: TestClient) -> TestClient {
  machine = enroll(technician, "a-1", "disk")
  lab.start_round(technician, "week-2", "a-1")
  expect submit(technician, "/rounds/week-2/cancel").status() == 303
  machine
}

// Returns the id of the boot.
fn reimage_by_hand(technician: TestClient, machine: TestClient) -> Int {
  expect lab.try_override(technician, "a-1", "installer").status() == 303
  boot(machine, "disk installer").int_at("id")
}

test "a round's cancel that's held up spares an override that was set meanwhile" {
  // The cancel waits for the slow machine's boot, and may have locked the other's plan by then.
  (slow, quick) = each((0, 1), (1, 0))
  with_server(() => {
    admin = signed_in("admin")
    machines = ["a-0", "a-1"].map(name => enroll(admin, name, "disk"))
    lab.start_round(admin, "week-2", "a-*")
    (_, statuses) = tasks.all(
      () => hold("select 1 from machine where id = {slow + 1} for update"),
      () => tasks.all(
        () => after(200ms, () => boot(machines[slow], "disk").status()),
        () => after(400ms, () => submit(admin, "/rounds/week-2/cancel").status()),
        () => after(
          600ms,
          () => (
            boot(machines[quick], "disk").status(),
            lab.try_override(admin, "a-{quick}", "usb").status(),
          ),
        ),
      ),
    )
    expect statuses == (201, 303, (201, 303)) and all_pending() == ["a-{quick} usb"]
  })
}
