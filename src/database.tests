// What the database refuses, whoever sends it.
import error
import sql
import server/scenarios
import server/test_db
import ./lab { boot, enroll, order_of, set_override, signed_in, with_server }
import ./main

with scenarios

// Returns none if the database accepts the statement.
fn rejection(statement: sql.Statement) -> error.Error? {
  _ = lab.execute(statement) catch e { return e }
  none
}

fn breaks(rule: Str, statement: sql.Statement) -> Bool {
  rejection(statement) is some(e) and "{e}".contains(rule)
}

fn is_duplicate(statement: sql.Statement) -> Bool {
  rejection(statement)?.cause is some(:duplicate(_))
}

test "no statement can alter a pending override, a boot's answer or its first report" {
  with_server(() => {
    admin = signed_in("admin")
    machine = enroll(admin, "rack-1", "disk")
    lab.add_machine(admin, "rack-2", "disk")
    _ = set_override(admin, "rack-1", "usb")
    _ = lab.report(machine, boot(machine, "disk usb").int_at("id"), "failed", "no kernel")
    _ = set_override(admin, "rack-1", "dvd")

    expect breaks("override_is_final", "update pending_override set machine_id = 2")
    expect breaks("boot_is_final", "update boot set machine_id = 2")
    expect breaks("boot_is_final", "update boot set override_id = null")
    expect breaks("boot_is_final", "update boot set boot_order = array['dvd']")
    expect breaks("ignored_is_final", "update boot set ignored = array['USB']")
    expect breaks("ignored_is_final", "update boot set more_ignored = 1")
    expect breaks("report_is_final", "update boot set outcome = null")
    expect breaks("report_is_final", "update boot set detail = ''")
    expect order_of(boot(machine, "disk dvd")) == "dvd disk"
  })
}

test "the database refuses to record one override at a second boot" {
  with_server(() => {
    admin = signed_in("admin")
    machine = enroll(admin, "rack-1", "disk")
    _ = set_override(admin, "rack-1", "usb")
    _ = (boot(machine, "disk usb"), boot(machine, "disk usb"))
    expect lab.execute("update boot set override_id = (select max(override_id) from boot)") fails e
      and e.cause == :duplicate("handed_out_once")
  })
}

test "the database refuses a boot that has the id of another machine's" {
  with_server(() => {
    admin = signed_in("admin")
    id = boot(enroll(admin, "rack-1", "disk"), "disk").int_at("id")
    lab.add_machine(admin, "rack-2", "disk")
    expect is_duplicate("""
      insert into boot (id, machine_id, present, boot_order)
      values ({id}, 2, array['disk'], array['disk'])
      """)
  })
}

// A migration that reshapes an index can lose one of these without anything else noticing.
test "nothing that identifies a row can be repeated, whichever machine it's for" {
  with_server(() => {
    admin = signed_in("admin")
    machines = ["rack-1", "rack-2", "rack-3"].map(name => enroll(admin, name, "disk"))
    _ = set_override(admin, "rack-1", "usb")
    ids = [0, 1, 0].map(at => boot(machines[at], "usb").int_at("id"))
    _ = set_override(admin, "rack-1", "dvd")

    expect is_duplicate("insert into machine (name, policy) select name, policy from machine")
    expect is_duplicate("""
      insert into pending_override (machine_id, device, set_by)
      select machine_id, 'usb', set_by from pending_override
      """)
    for machine_id in 1..=3 {
      expect is_duplicate("""
        insert into boot (machine_id, present, boot_order, override_id)
        select {machine_id}, present, boot_order, override_id from boot
        """)
      for id in ids {
        expect is_duplicate("""
          insert into boot (id, machine_id, present, boot_order)
          values ({id}, {machine_id}, array['dvd'], array['dvd'])
          """)
      }
    }
  })
}

test "a database from before boots' ids were unique still opens, even if it repeats one" {
  machines: Sql = """
    insert into machine (name, policy)
    select 'rack-' || n, '\{"entries": [], "fallback": "shell"}' from generate_series(1, 3) n
    """
  first_boot: Sql =
    "insert into boot (machine_id, present, boot_order) values (1, array['disk'], array['shell'])"
  repeat: Sql = "insert into boot (id, machine_id, present, boot_order) values (1, 2, array['dvd'], array['shell'])"
  inserts = [machines, first_boot, repeat]
  test_db.run(main.main, Migrations.steps[..17], settings: lab.settings, inserts: inserts, () => {
    admin = signed_in("admin")
    for (name, present) in [("rack-1", "disk"), ("rack-2", "dvd")] {
      expect lab.report(lab.with_key(lab.new_key(admin, name)), 1, "failed").status() == 204
      expect lab.cells(admin.get("/machines/{name}")).map(row => row[1..].join(" | "))
        == ["{present} | shell |  | Failed"]
    }

    expect is_duplicate("""
      insert into boot (id, machine_id, present, boot_order) values (1, 3, array['usb'], array['usb'])
      """)
  })
}
