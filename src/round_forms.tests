import server/scenarios
import ./lab {
  all_pending, boot, enroll, order_of, refusal, set_override, signed_in, start_round, submit,
  try_round, with_server,
}

with scenarios

test "a round sets an ordinary override on each machine that it matches" {
  with_server(() => {
    admin = signed_in("admin")
    machine = enroll(admin, "a-1", "disk")
    for name in ["a-2", "b-1", "b-10"] { lab.add_machine(admin, name, "disk") }
    start_round(lab.hire(admin, "ann"), "week-2", "a-* b-1\r\na-1")

    expect all_pending() == ["a-1 installer", "a-2 installer", "b-1 installer"]
    expect lab.try_override(admin, "a-1", "usb").status() == 409
    expect boot(machine, "disk installer").json_at("override")
      == `{"device":"installer","applied":true}`
    expect order_of(boot(machine, "disk installer")) == "disk"
    expect admin.get("/machines/a-1").contains("set by ann")
  })
}

test "a round with mistakes names them all, and shows the form as it was typed" {
  path: Str = each("/rounds", "/round-preview")
  with_server(() => {
    admin = signed_in("admin")
    lab.add_machine(admin, "a-1", "disk")
    _ = set_override(admin, "a-1", "usb")
    page = submit(admin, path, [
      ("name", "Week \"2\""),
      ("device", "USB"),
      ("machines", "a-*  c-9\r\n* <i>"),
    ])

    (status, problems) = refusal(page)
    expect status == 400
      and problems[0].starts_with("The name must")
      and problems[1].starts_with("The device must")
    expect problems[2..] == [
      "No machine matches c-9",
      "A bare * is not allowed. Say how the names begin.",
      "No machine matches &lt;i&gt;",
    ]
    expect page.body.contains(`value="Week &quot;2&quot;"`) and page.body.contains(`value="USB"`)
    expect lab.machines_field(page) == "a-*  c-9\r\n* &lt;i&gt;"

    expect refusal(try_round(admin, "week-2", " \r\n", path))
      == (400, ["A round needs at least one machine."])
    expect refusal(submit(admin, path)).1.size == 3
    expect refusal(try_round(admin, "week\0", "a-1 a\0*", path)).0 == 400
    expect all_pending() == ["a-1 usb"]
  })
}

test "a round with a used name or a pending override names them all, and sets nothing" {
  path: Str = each("/rounds", "/round-preview")
  with_server(() => {
    admin = signed_in("admin")
    for name in ["a-1", "a-2", "a-3"] { lab.add_machine(admin, name, "disk") }
    start_round(admin, "week-1", "a-3")
    _ = set_override(admin, "a-1", "usb")

    busy: List<Text> = [
      "a-1 already has an override pending.",
      "a-3 already has an override pending.",
    ]
    expect refusal(try_round(admin, "week-2", "a-*", path)) == (409, busy)
    expect refusal(try_round(admin, "week-1", "a-*", path))
      == (409, ["A round is already called week-1"] + busy)
    expect all_pending() == ["a-1 usb", "a-3 installer"]

    // A refusal doesn't use its name up.
    start_round(admin, "week-2", "a-2")
  })
}

test "resending a round sets nothing more, whatever its idempotency key" {
  with_server(() => {
    admin = signed_in("admin")
    machine = enroll(admin, "a-1", "disk")
    job = lab.keyed(admin, "job-1")
    start_round(job, "week-1", "a-1")
    _ = boot(machine, "disk installer")

    expect refusal(try_round(job, "week-1", "a-1")) == (409, ["A round is already called week-1"])
    expect all_pending() == []
    start_round(job, "week-2", "a-1")
    expect all_pending() == ["a-1 installer"]
  })
}

test "a preview spells out the machines, and sets nothing" {
  with_server(() => {
    admin = signed_in("admin")
    for name in ["a-2", "a-1", "b-1"] { lab.add_machine(admin, name, "disk") }
    expect admin.get("/rounds").body.contains(`formaction="/round-preview"`)
    page = try_round(admin, "week-2", "a-* a-1", "/round-preview")

    expect page.status() == 200 and page.contains("This matches 2 machines.")
    expect page.body.contains(`value="week-2"`) and page.body.contains(`value="installer"`)
    expect lab.machines_field(page) == "a-1\na-2"
    expect all_pending() == [] and admin.get("/rounds/week-2").status() == 404

    // So a machine that's added meanwhile isn't reimaged unseen.
    lab.add_machine(admin, "a-3", "disk")
    start_round(admin, "week-2", lab.machines_field(page))
    expect all_pending() == ["a-1 installer", "a-2 installer"]
  })
}

test "canceling a round cancels its pending overrides, and no others" {
  with_server(() => {
    admin = signed_in("admin")
    machines = ["a-1", "a-2", "a-3"].map(name => enroll(admin, name, "disk"))
    start_round(admin, "first", "a-*")
    for machine in machines[..2] { _ = boot(machine, "disk") }
    _ = set_override(admin, "a-1", "installer")
    start_round(admin, "second", "a-2")

    expect admin.get("/rounds/first").body.contains(`action="/rounds/first/cancel"`)
    for _ in 0..2 {
      expect lab.redirects_to(submit(admin, "/rounds/first/cancel"), "/rounds/first")
      expect all_pending() == ["a-1 installer", "a-2 installer"]
      expect lab.round_rows(admin, "first")
        == ["a-1 Device absent", "a-2 Device absent", "a-3 Canceled"]
    }

    expect submit(admin, "/rounds/third/cancel").status() == 404
  })
}

test "a retry sets the round's device again, as whoever sent it" {
  with_server(() => {
    admin = signed_in("admin")
    machine = enroll(admin, "a-1", "disk")
    start_round(admin, "week-2", "a-1")
    _ = boot(machine, "disk")
    expect lab.retry_form(admin, "week-2") == ("a-1", "0")

    expect lab.redirects_to(
      lab.retry(lab.hire(admin, "ann"), "week-2", "a-1 a-1", 0),
      "/rounds/week-2",
    )
    expect lab.round_rows(admin, "week-2") == ["a-1 Waiting"]
    expect lab.retry_form(admin, "week-2") == ("", "1")
    expect order_of(boot(machine, "disk installer")) == "installer disk"
    expect lab.cells(admin.get("/machines/a-1")).map(row => copy row[3]) == [
      "installer set by ann in round week-2",
      "installer was absent, so not applied set by admin in round week-2",
    ]
  })
}

test "a refused retry says all that's in the way, and changes nothing" {
  with_server(() => {
    admin = signed_in("admin")
    machines = ["a-1", "a-2", "a-3", "a-4", "b-1"].map(name => enroll(admin, name, "disk"))
    start_round(admin, "week-2", "a-*")
    _ = lab.report(machines[0], boot(machines[0], "installer").int_at("id"), "succeeded")
    for machine in machines[1..3] { _ = boot(machine, "disk") }
    _ = set_override(admin, "a-3", "usb")
    before = admin.get("/rounds/week-2").body

    expect refusal(lab.retry(admin, "week-2", "a-1 a-2 a-* b-1", 1))
      == (400, ["This round has no machine called a-*", "This round has no machine called b-1"])
    expect refusal(lab.retry(admin, "week-2", "", 0))
      == (400, ["A retry needs at least one machine."])
    for retries in ["", "-1", "+0", "0.0", "none"] {
      expect refusal(submit(admin, "/rounds/week-2/retry", [
        ("machines", "a-2"),
        ("retries", retries),
      ])) == (400, ["The field “retries” must be a whole number."])
    }

    expect refusal(lab.retry(admin, "week-2", "a-4 a-3 a-2 a-1", 1))
      == (
        409,
        [
          "a-1 has already succeeded.",
          "a-3 already has an override pending.",
          "a-4 already has an override pending.",
          "This form is out of date, or was sent already: “retries” is now 0.",
        ],
      )
    expect submit(admin, "/rounds/week-2/retry").status() == 400
    expect submit(admin, "/rounds/week-3/retry").status() == 404
    expect admin.get("/rounds/week-2").body == before
    expect all_pending() == ["a-3 usb", "a-4 installer"]
  })
}
