import server/scenarios { wait }
import ./lab {
  boot, enroll, report, round_counts, round_rows, signed_in, start_round, submit, with_server,
}

with scenarios

test "a round's page lists its machines by state, and then by name" {
  with_server(() => {
    admin = signed_in("admin")
    machines = List.filled_by(7, n => enroll(admin, "a-{n}", "disk"))
    for name in ["a-9", "a-10"] { lab.add_machine(admin, name, "disk") }
    start_round(lab.hire(admin, "ann"), "week-2", "a-*")

    _ = report(machines[0], boot(machines[0], "installer").int_at("id"), "succeeded", "fine")
    expect submit(admin, lab.cancel_path(admin, "a-1")).status() == 303
    _ = report(machines[4], boot(machines[4], "disk").int_at("id"), "succeeded")
    _ = report(machines[5], boot(machines[5], "disk").int_at("id"), "failed", "no disk")
    _ = report(
      machines[6],
      boot(machines[6], "installer").int_at("id"),
      "failed",
      "<i>no</i> kernel",
    )
    wait(1h)
    _ = boot(machines[3], "installer")

    expect round_rows(admin, "week-2").map(row => "{row.cut(':').0}") == [
      "a-6 Failed &lt;i&gt;no&lt;/i&gt; kernel",
      "a-4 Device absent",
      "a-5 Device absent",
      "a-3 No report Handed out 2027-03-01 10",
      "a-10 Waiting It has no key",
      "a-2 Waiting",
      "a-9 Waiting It has no key",
      "a-1 Canceled",
      "a-0 Succeeded",
    ]
    expect round_counts(admin, "week-2")
      == "1 Failed, 2 Device absent, 1 No report, 3 Waiting, 1 Canceled, 1 Succeeded"
    expect lab.cells(admin.get("/rounds"))[0][3] == round_counts(admin, "week-2")
    expect admin.get("/rounds/week-2").body
      .contains("<b>installer</b>, started by ann, 2027-03-01 09:")

    _ = lab.new_key(admin, "a-9")
    expect round_rows(admin, "week-2")[6] == "a-9 Waiting"
    for name in ["week-3", "Week-2"] { expect admin.get("/rounds/{name}").status() == 404 }
  })
}

test "other boots, overrides and rounds don't change a machine's state in a round" {
  with_server(() => {
    admin = signed_in("admin")
    machine = enroll(admin, "a-1", "disk")
    earlier = boot(machine, "disk installer").int_at("id")
    start_round(admin, "first", "a-1")
    _ = report(machine, earlier, "succeeded")
    expect round_rows(admin, "first") == ["a-1 Waiting"]

    _ = report(machine, boot(machine, "disk installer").int_at("id"), "failed", "no kernel")
    _ = lab.set_override(admin, "a-1", "installer")
    _ = report(machine, boot(machine, "disk installer").int_at("id"), "succeeded")
    start_round(admin, "second", "a-1")
    expect round_rows(admin, "first") == ["a-1 Failed Already done no kernel"]

    _ = report(machine, boot(machine, "disk installer").int_at("id"), "succeeded")
    expect round_rows(admin, "first") == ["a-1 Failed Already done no kernel"]
    expect round_rows(admin, "second") == ["a-1 Succeeded"]
  })
}

test "the menu links to the rounds, which are listed newest first with their own counts" {
  with_server(() => {
    admin = signed_in("admin")
    machine = enroll(admin, "a-1", "disk")
    expect admin.get("/").body.contains(`<a href="/rounds">`)
    expect admin.get("/rounds").contains("No rounds yet.")
    for n in 1..=21 {
      start_round(admin, "week-{n}", "a-1")
      if n < 21 { _ = boot(machine, "disk") }
    }

    page = admin.get("/rounds")
    rows = lab.cells(page)
    expect rows.map(row => copy row[0]) == List.filled_by(20, n => "week-{21 - n}")
    expect rows[0][1] == "installer" and rows[0][2].ends_with("UTC by admin")
    expect rows[..2].map(row => copy row[3]) == [
      "0 Failed, 0 Device absent, 0 No report, 1 Waiting, 0 Canceled, 0 Succeeded",
      "0 Failed, 1 Device absent, 0 No report, 0 Waiting, 0 Canceled, 0 Succeeded",
    ]
    rest = admin.get("/rounds{lab.next_page(page)}")
    expect lab.cells(rest).map(row => copy row[0]) == ["week-1"]
  })
}
