// Simultaneous requests about one machine.
import tasks
import server/scenarios
import server/test_db
import ./lab {
  boot, boots_with_override, enroll, has_pending, order_of, set_override, signed_in, submit,
  with_server,
}
import ./racing { after, race }

with scenarios

// What can stop a boot from being resumed, with a word from the refusal that follows.
table Rival   | reason: Str {
  report      | "report"
  policy_edit | "policy"
  round_start | "pending"
}

// ## Overrides

test "of several requests at once, exactly one gets the override" {
  set_time_limit(120s)
  with_server(() => {
    admin = signed_in("admin")
    machine = enroll(admin, "rack-1", "disk")
    _ = set_override(admin, "rack-1", "usb")
    replies = simulate(only: [], () => tasks.map_index(3, _ => boot(machine, "disk usb")))
    expect replies.map(order_of).sorted() == ["disk", "disk", "usb disk"]
    expect replies.count(reply => reply.json_at("override") != "null") == 1
    expect boots_with_override() == 1 and not has_pending(admin, "rack-1")
  })
}

test "a cancel that races a boot succeeds only if the machine didn't get the override" {
  set_time_limit(120s)
  with_server(() => {
    admin = signed_in("admin")
    machine = enroll(admin, "rack-1", "disk")
    cancel = set_override(admin, "rack-1", "usb")
    (canceled, booted) = race(() => submit(admin, cancel), () => boot(machine, "disk usb"))
    expect (canceled.status(), order_of(booted)) is (303, "disk") | (409, "usb disk")
    expect not has_pending(admin, "rack-1")
  })
}

test "of two overrides that race each other and a boot, each accepted one is handed out once" {
  set_time_limit(120s)
  with_server(() => {
    admin = signed_in("admin")
    machine = enroll(admin, "rack-1", "disk")
    (usb, dvd, during) = simulate(
      only: [],
      () => tasks.all(
        () => lab.try_override(admin, "rack-1", "usb").status(),
        () => lab.try_override(admin, "rack-1", "dvd").status(),
        () => order_of(boot(machine, "disk dvd usb")),
      ),
    )
    orders = [during, order_of(boot(machine, "disk dvd usb"))]
    expect (usb, dvd) is (303, 303) | (303, 409) | (409, 303)
    expect orders.has("usb disk") == (usb == 303) and orders.has("dvd disk") == (dvd == 303)
    expect order_of(boot(machine, "disk dvd usb")) == "disk"
  })
}

test "repeats of one idempotency key that race each other and a boot set one override" {
  set_time_limit(120s)
  with_server(() => {
    admin = signed_in("admin")
    machine = enroll(admin, "rack-1", "disk")
    job = lab.keyed(admin, "job-1")
    (statuses, during) = race(
      () => tasks.map_index(3, _ => lab.try_override(job, "rack-1", "usb").status()),
      () => order_of(boot(machine, "disk usb")),
    )
    expect statuses == [303, 303, 303]
    expect [during, order_of(boot(machine, "disk usb"))].sorted() == ["disk", "usb disk"]
  })
}

test "of two requests for different machines that race with one idempotency key, one is refused" {
  set_time_limit(120s)
  with_server(() => {
    admin = signed_in("admin")
    for name in ["rack-1", "rack-2"] { lab.add_machine(admin, name, "disk") }
    job = lab.keyed(admin, "job-1")
    (first, second) = race(
      () => lab.try_override(job, "rack-1", "usb").status(),
      () => lab.try_override(job, "rack-2", "usb").status(),
    )
    expect (first, second) is (303, 409) | (409, 303)
    expect has_pending(admin, "rack-1") == (first == 303)
    expect has_pending(admin, "rack-2") == (second == 303)
  })
}

// ## Policies

test "a boot that races a policy edit gets its override, and all of one policy" {
  set_time_limit(120s)
  with_server(() => {
    admin = signed_in("admin")
    machine = enroll(admin, "rack-1", "disk\nnetwork")
    _ = set_override(admin, "rack-1", "usb")
    (edited, booted) = race(
      () => lab.set_policy(admin, "rack-1", "network\ndvd"),
      () => boot(machine, "disk dvd network usb"),
    )
    expect edited.status() == 303
    if booted.contains("dvd") {
      expect order_of(booted) == "usb network dvd"
    } else {
      expect order_of(booted) == "usb disk network"
    }

    // Neither saved its stale copy of the plan over the other's.
    expect order_of(boot(machine, "disk dvd network usb")) == "network dvd"
  })
}

test "of two pages that save different policies at once, one is saved and the other refused" {
  set_time_limit(120s)
  with_server(() => {
    admin = signed_in("admin")
    lab.add_machine(admin, "rack-1", "disk")
    form = lab.open_policy(admin, "rack-1")
    (entries, fallback) = race(
      () => lab.save(admin, lab.OpenForm { ..form, entries: "usb" }),
      () => lab.save(admin, lab.OpenForm { ..form, fallback: "rescue" }),
    )
    if entries.status() == 303 {
      expect fallback.status() == 409 and fallback.body.contains("Saved: usb ")
      expect lab.first_policy(admin) == "usb (fallback: shell)"
    } else {
      expect entries.status() == 409 and fallback.status() == 303
      expect lab.first_policy(admin) == "disk (fallback: rescue)"
    }
  })
}

// ## Keys

test "a boot that races the replacing of its key takes the override only if it's answered" {
  set_time_limit(120s)
  with_server(() => {
    admin = signed_in("admin")
    replaced = enroll(admin, "rack-1", "disk")
    _ = set_override(admin, "rack-1", "usb")
    (key, booted) = race(() => lab.new_key(admin, "rack-1"), () => boot(replaced, "disk usb"))
    expect boot(replaced, "disk usb").status() == 401
    next = order_of(boot(lab.with_key(key), "disk usb"))
    if booted.status() == 401 {
      expect next == "usb disk"
    } else {
      expect order_of(booted) == "usb disk" and next == "disk"
    }
  })
}

// Someone with a stolen key could open a request, and hold back its body until an override is set.
test "a request that signed in before its key was replaced can't boot, resume or report" {
  // The transaction refuses the first. After a longer wait, the server library refuses it sooner.
  (held_for, code) = each((1s, "key_ended"), (10s, "bad_key"))
  with_server(() => {
    admin = signed_in("admin")
    machine = enroll(admin, "rack-1", "disk")
    id = boot(machine, "disk").int_at("id")
    slow = machine.with_slow_body(held_for)
    (booted, resumed, reported, key) = tasks.all(
      () => boot(slow, "disk usb"),
      () => lab.resume(slow, "disk"),
      () => lab.report(slow, id, "failed"),
      () => after(100ms, () => {
        key = lab.new_key(admin, "rack-1")
        _ = set_override(admin, "rack-1", "usb")
        key
      }),
    )
    for reply in [booted, resumed, reported] {
      expect reply.status() == 401 and reply.text_at("error") == code
    }

    expect order_of(boot(lab.with_key(key), "disk usb")) == "usb disk"
    expect lab.report(lab.with_key(key), id, "succeeded").status() == 204
  })
}

// ## Reports and resumes

test "of two different reports of one boot at once, one is saved whole and the other refused" {
  set_time_limit(120s)
  with_server(() => {
    machine = enroll(signed_in("admin"), "rack-1", "disk")
    id = boot(machine, "disk").int_at("id")
    (good, bad) = race(
      () => lab.report(machine, id, "succeeded"),
      () => lab.report(machine, id, "failed", "no kernel"),
    )
    saved = test_db.rows("select outcome, detail from boot")
    if good.status() == 204 {
      expect bad.text_at("error") == "already_reported" and saved == [["succeeded", ""]]
    } else {
      expect good.text_at("error") == "already_reported" and bad.status() == 204
      expect saved == [["failed", "no kernel"]]
    }
  })
}

test "resumes that race a boot get neither its override nor the order before it" {
  set_time_limit(120s)
  with_server(() => {
    admin = signed_in("admin")
    machine = enroll(admin, "rack-1", "disk")
    _ = boot(machine, "disk usb")
    _ = set_override(admin, "rack-1", "usb")
    (resumed, booted) = race(
      () => tasks.map_index(2, _ => lab.resume(machine, "disk usb")),
      () => boot(machine, "disk usb"),
    )
    expect order_of(booted) == "usb disk"
    expect resumed.all(reply => lab.cannot_resume(reply, "override"))
    expect test_db.rows("select id from boot").size == 2
  })
}

test "a resume that races a report, a policy edit or a round ends as if one came first" {
  set_time_limit(120s)
  rival = each(Rival.all)
  with_server(() => {
    admin = signed_in("admin")
    machine = enroll(admin, "rack-1", "disk\nusb")
    id = boot(machine, "disk usb").int_at("id")
    (resumed, _) = race(
      () => lab.resume(machine, "disk usb"),
      () => match rival {
        :report => expect lab.report(machine, id, "failed").status() == 204
        :policy_edit => expect lab.set_policy(admin, "rack-1", "usb\ndisk").status() == 303
        :round_start => lab.start_round(admin, "week-2", "rack-1")
      },
    )
    expect lab.resumes(resumed, id, "disk usb") or lab.cannot_resume(resumed, rival.reason)
    expect lab.cannot_resume(lab.resume(machine, "disk usb"), rival.reason)
  })
}
