// Requests that come while a round is being started, retried or canceled.
import tasks
import server/scenarios { Reply, TestClient }
import ./lab { all_pending, boot, enroll, has_pending, order_of, signed_in, submit, with_server }
import ./racing { after, hold, race }

with scenarios

// Returns a-1, which week-2 shows as Canceled.
fn canceled_in_round(technician: TestClient) -> TestClient {
  machine = enroll(technician, "a-1", "disk")
  lab.start_round(technician, "week-2", "a-1")
  expect submit(technician, "/rounds/week-2/cancel").status() == 303
  machine
}

// Returns the id of the boot.
fn reimage_by_hand(technician: TestClient, machine: TestClient) -> Int {
  expect lab.try_override(technician, "a-1", "installer").status() == 303
  boot(machine, "disk installer").int_at("id")
}

// ## Starting

test "of two rounds that start at once and share a machine, one gets all and the other none" {
  set_time_limit(5m)
  with_server(() => {
    admin = signed_in("admin")
    for name in ["a-1", "a-2", "a-3"] { lab.add_machine(admin, name, "disk") }
    (left, right) = race(
      () => lab.try_round(admin, "left", "a-1 a-2"),
      () => lab.try_round(admin, "right", "a-2 a-3"),
    )
    (winner, loser, refused, machines): (Str, Str, Reply, [Str]) = if left.status() == 303 {
      ("left", "right", right, ["a-1", "a-2"])
    } else {
      ("right", "left", left, ["a-2", "a-3"])
    }

    expect (left.status(), right.status()) is (303, 409) | (409, 303)
    expect lab.refusal(refused).1 == ["a-2 already has an override pending."]
    expect all_pending() == machines.map(name => "{name} installer")
    expect lab.linked_rounds(admin.get("/")) == [winner, winner]
    expect admin.get("/rounds/{loser}").status() == 404
  })
}

test "of two rounds that start at once with one name, one sets nothing" {
  set_time_limit(5m)
  with_server(() => {
    admin = signed_in("admin")
    for name in ["a-1", "a-2"] { lab.add_machine(admin, name, "disk") }
    statuses = race(
      () => lab.try_round(admin, "week-2", "a-1").status(),
      () => lab.try_round(admin, "week-2", "a-2").status(),
    )
    expect statuses is (303, 409) | (409, 303)
    expect all_pending() == [if statuses.0 == 303 { "a-1 installer" } else { "a-2 installer" }]
  })
}

test "a round that races an override never replaces it, or is replaced" {
  set_time_limit(5m)
  with_server(() => {
    admin = signed_in("admin")
    for name in ["a-1", "a-2"] { lab.add_machine(admin, name, "disk") }
    statuses = race(
      () => lab.try_round(admin, "week-2", "a-*").status(),
      () => lab.try_override(admin, "a-2", "usb").status(),
    )
    if statuses.0 == 303 {
      expect statuses.1 == 409 and all_pending() == ["a-1 installer", "a-2 installer"]
    } else {
      expect statuses == (409, 303) and all_pending() == ["a-2 usb"]
    }
  })
}

// ## Retrying

test "of two retries with one number at once, one sets nothing" {
  set_time_limit(5m)
  with_server(() => {
    admin = signed_in("admin")
    for name in ["a-1", "a-2"] { lab.add_machine(admin, name, "disk") }
    lab.start_round(admin, "week-2", "a-*")
    _ = submit(admin, "/rounds/week-2/cancel")
    statuses = race(
      () => lab.retry(admin, "week-2", "a-1", 0).status(),
      () => lab.retry(admin, "week-2", "a-2", 0).status(),
    )
    expect statuses is (303, 409) | (409, 303)
    expect all_pending() == [if statuses.0 == 303 { "a-1 installer" } else { "a-2 installer" }]
    expect lab.retry_form(admin, "week-2").1 == "1"
  })
}

test "a retry that races a report never reimages a machine that was shown as Succeeded" {
  set_time_limit(5m)
  with_server(() => {
    admin = signed_in("admin")
    machine = enroll(admin, "a-1", "disk")
    lab.start_round(admin, "week-2", "a-1")
    id = boot(machine, "disk installer").int_at("id")
    (retried, shown) = race(
      () => lab.retry(admin, "week-2", "a-1", 0).status(),
      () => {
        expect lab.report(machine, id, "succeeded").status() == 204
        lab.round_rows(admin, "week-2").join(", ")
      },
    )
    expect (retried, shown) is (303, "a-1 Waiting Already done") | (409, "a-1 Succeeded")
    expect has_pending(admin, "a-1") == (retried == 303)
  })
}

test "a report that comes while a retry is held up waits for it" {
  with_server(() => {
    admin = signed_in("admin")
    machine = enroll(admin, "a-1", "disk")
    lab.start_round(admin, "week-2", "a-1")
    id = boot(machine, "disk installer").int_at("id")
    (_, retried, shown) = tasks.all(
      () => hold("select 1 from round_override for update"),
      () => after(200ms, () => lab.retry(admin, "week-2", "a-1", 0).status()),
      () => after(400ms, () => {
        expect lab.report(machine, id, "succeeded").status() == 204
        lab.round_rows(admin, "week-2")
      }),
    )
    expect retried == 303 and shown == ["a-1 Waiting Already done"]
  })
}

test "a retry that's held up spares a machine that was mended meanwhile" {
  // Either its whole reimage comes after the retry has read the round, or just the report does.
  has_booted = each(false, true)
  with_server(() => {
    admin = signed_in("admin")
    machine = canceled_in_round(admin)
    early: Int? = if has_booted { reimage_by_hand(admin, machine) } else { none }
    (_, retried, _) = tasks.all(
      () => hold("select 1 from round_override for update"),
      () => after(100ms, () => lab.retry(admin, "week-2", "a-1", 0)),
      () => after(300ms, () => {
        id = early else reimage_by_hand(admin, machine)
        expect lab.report(machine, id, "succeeded").status() == 204
      }),
    )
    expect all_pending() == [] and lab.refusal(retried) == (409, ["a-1 is already done."])
    expect lab.round_rows(admin, "week-2") == ["a-1 Canceled Already done"]
    expect lab.retry_form(admin, "week-2") == ("", "0")
  })
}

test "a retry waits for a success that's being saved, from outside its round" {
  with_server(() => {
    admin = signed_in("admin")
    _ = reimage_by_hand(admin, canceled_in_round(admin))
    (_, retried) = tasks.all(
      () => hold("update boot set outcome = 'succeeded'"),
      () => after(200ms, () => lab.retry(admin, "week-2", "a-1", 0)),
    )
    expect all_pending() == [] and lab.refusal(retried) == (409, ["a-1 is already done."])
  })
}

// ## Canceling

test "a round's cancel that races a boot and a new override only cancels what the boot didn't take" {
  set_time_limit(5m)
  with_server(() => {
    admin = signed_in("admin")
    machine = enroll(admin, "a-1", "disk")
    lab.start_round(admin, "week-2", "a-1")
    (canceled, (order, set)) = race(
      () => submit(admin, "/rounds/week-2/cancel").status(),
      () => (
        order_of(boot(machine, "disk installer")),
        lab.try_override(admin, "a-1", "usb").status(),
      ),
    )
    expect canceled == 303 and set == 303 and all_pending() == ["a-1 usb"]
    state = lab.cells(admin.get("/rounds/week-2"))[0][1]
    expect (order, state) is ("installer disk", "No report") | ("disk", "Canceled")
  })
}

test "a round's cancel that's held up spares an override that was set meanwhile" {
  // The cancel waits for the slow machine's boot, and may have locked the other's plan by then.
  (slow, quick) = each((0, 1), (1, 0))
  with_server(() => {
    admin = signed_in("admin")
    machines = ["a-0", "a-1"].map(name => enroll(admin, name, "disk"))
    lab.start_round(admin, "week-2", "a-*")
    (_, statuses) = tasks.all(
      () => hold("select 1 from machine where id = {slow + 1} for update"),
      () => tasks.all(
        () => after(200ms, () => boot(machines[slow], "disk").status()),
        () => after(400ms, () => submit(admin, "/rounds/week-2/cancel").status()),
        () => after(
          600ms,
          () => (
            boot(machines[quick], "disk").status(),
            lab.try_override(admin, "a-{quick}", "usb").status(),
          ),
        ),
      ),
    )
    expect statuses == (201, 303, (201, 303)) and all_pending() == ["a-{quick} usb"]
  })
}
