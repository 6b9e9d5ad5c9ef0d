import tasks
import server/scenarios { checkpoint }
import ./lab { boot, enroll, new_key, password, signed_in, submit, with_key, with_server }

with scenarios

test "a new key needs the password, and ends the machine's last key alone" {
  with_server(() => {
    admin = signed_in("admin")
    (first, other) = (enroll(admin, "rack-1", "disk"), enroll(admin, "rack-2", "disk"))
    expect submit(admin, "/machines/rack-1/key", [("password", "a guess")]).status() == 403
    expect submit(admin, "/machines/rack-3/key", [("password", password)]).status() == 404
    expect boot(first, "disk").status() == 201

    second = with_key(new_key(admin, "rack-1"))
    expect [first, second, other].map(machine => boot(machine, "disk").status()) == [401, 201, 201]
  })
}

test "when two keys are made at once, only one of them works" {
  with_server(() => {
    admin = signed_in("admin")
    lab.add_machine(admin, "rack-1", "disk")
    made = simulate(only: [], () => tasks.map_index(2, _ => new_key(admin, "rack-1")))
    expect made.map(key => boot(with_key(key), "disk").status()).sorted() == [201, 401]
  })
}

test "a key is neither stored nor logged" {
  with_server(() => {
    admin = signed_in("admin")
    since = checkpoint()
    lab.add_machine(admin, "rack-1", "disk")
    key = new_key(admin, "rack-1")
    expect boot(with_key(key), "disk").status() == 201
    expect since.places_reached("rack-1").has(:peer("sql"))
    expect since.places_reached(key).is_empty()
  })
}
