import server/scenarios { TestClient, as_user, start }
import server/test_db
import ./lab {
  boot, enroll, hire, order_of, password, redirects_to, signed_in, submit, try_hiring, try_login,
  with_server,
}

with scenarios

const other_password: Str = "another long secret"

// The path under which an admin manages the first technician.
fn first_account(admin: TestClient) -> Text {
  "/technicians/{lab.between(admin.get("/technicians").body, `action="/technicians/`, "/")}"
}

fn account_of(name: Str) -> Text {
  rows = test_db.rows("select name, id from st_member")
  found = rows.first_where(row => row[0] == name) else panic("nobody is called {name}")
  "/technicians/{found[1] else panic("an id is never null")}"
}

test "only an admin manages accounts" {
  with_server(() => {
    admin = signed_in("admin")
    ann = hire(admin, "ann")
    expect admin.get("/account").contains("/technicians")
    expect not ann.get("/account").contains("/technicians")
    expect ann.get("/technicians").status() == 403 and try_hiring(ann, "bo").status() == 403
    for action in ["disable", "enable", "password"] {
      expect submit(ann, "{first_account(admin)}/{action}", [("password", other_password)]).status()
        == 403
    }
  })
}

test "a refused account is explained in words" {
  with_server(() => {
    admin = signed_in("admin")
    expect try_hiring(admin, "admin").contains("Someone already has that name.")
    expect try_hiring(admin, "a/b").contains("A name needs 1 to 64 bytes")
    expect try_hiring(admin, "ann", "short").contains("at least 8 characters")
  })
}

test "a disabled technician is shut out, but their keys and overrides go on working" {
  with_server(() => {
    admin = signed_in("admin")
    ann = hire(admin, "ann")
    machine = enroll(ann, "rack-1", "disk")
    _ = lab.set_override(ann, "rack-1", "usb")

    expect redirects_to(submit(admin, "{first_account(admin)}/disable"), "/technicians")
    expect redirects_to(lab.set_policy(ann, "rack-1", "dvd"), "/login")
    expect try_login("ann", password).contains("That account is disabled.")
    expect order_of(boot(machine, "disk dvd usb")) == "usb disk"
    expect admin.get("/machines/rack-1").contains("set by ann")

    _ = submit(admin, "{first_account(admin)}/enable")
    expect signed_in("ann").get("/").status() == 200
  })
}

test "a changed or reset password ends the old one and its sessions" {
  with_server(() => {
    admin = signed_in("admin")
    (ann, elsewhere) = (hire(admin, "ann"), signed_in("ann"))
    guess =
      submit(ann, "/account/password", [("password", "a guess"), ("new_password", other_password)])
    expect guess.status() == 403

    changed =
      submit(ann, "/account/password", [("password", password), ("new_password", other_password)])
    renewed = as_user("ann").with_login(changed)
    expect renewed.get("/").status() == 200 and redirects_to(elsewhere.get("/"), "/login")
    expect try_login("ann", password).status() == 401

    _ = submit(admin, "{first_account(admin)}/password", [("password", password)])
    expect redirects_to(renewed.get("/"), "/login")
    expect try_login("ann", other_password).status() == 401
    expect redirects_to(try_login("ann", password), "/")
  })
}

test "a later admin disables an earlier one, whose keys and overrides go on working" {
  with_server(() => {
    admin = signed_in("admin")
    machine = enroll(admin, "rack-2", "usb else disk\nnetwork")
    _ = lab.set_override(admin, "rack-2", "installer")

    start(["ADMIN_NAME=second"])
    second = signed_in("second")
    for client in [admin, second] {
      expect submit(client, "{account_of("second")}/disable").status() == 403
    }

    expect redirects_to(submit(second, "{account_of("admin")}/disable"), "/technicians")
    expect redirects_to(admin.get("/"), "/login")
    expect try_login("admin", password).status() == 403

    start(["ADMIN_NAME=admin"])
    expect try_login("admin", password).contains("That account is disabled.")
    booted = boot(machine, "installer")
    expect order_of(booted) == "installer"
    expect booted.json_at("override") == `{"device":"installer","applied":true}`
  })
}

test "admins from before there were ranks are equals, and earlier than any new one" {
  with_server(() => {
    start(["ADMIN_NAME=other"])
    expect lab.execute("update st_member set role = 1") == 2

    for (by, on) in [("admin", "other"), ("other", "admin")] {
      refused = submit(signed_in(by), "{account_of(on)}/disable")
      expect refused.status() == 403 and refused.contains("an admin who wasn't added before you")
    }

    start(["ADMIN_NAME=new"])
    for name in ["admin", "other"] {
      expect submit(signed_in("new"), "{account_of(name)}/disable").status() == 303
    }
  })
}

// ## Who may manage whom, against a plain model

// `ann` is a technician, and the others are admins once the server has started with their names.
type Person = admin | ann | second | third
type Action = disable | enable | password
type Step = start_as(Person) | act(Person, Action, Person)
type Steps = List<Step> where it.size <= 10

data Account { person: Person, password: Text, session: TestClient? }

// The accounts are in the order that they were added. One with no session is disabled.
data Staff { accounts: List<Account> }

fn Staff.find(self, person: Person) -> Size? {
  @accounts.find_where(account => account.person == person)
}

fn Staff.may_manage(self, actor: Size, target: Size) -> Bool {
  @accounts[actor].person != :ann and (@accounts[target].person == :ann or target < actor)
}

fn Staff.start_as(edit self, person: Person) {
  start(["ADMIN_NAME={person.name}"])
  if @find(person) is none {
    @accounts.push(Account { person, password, session: signed_in(person.name) })
  }
}

fn Staff.act(edit self, by: Person, action: Action, on: Person, new_password: Str) {
  (some(actor), some(target)) = (@find(by), @find(on)) else return
  session = copy @accounts[actor].session else return
  reply = submit(session, "{account_of(on.name)}/{action.name}", [("password", new_password)])
  expect reply.status() == if @may_manage(actor, target) { 303 } else { 403 }
  if not @may_manage(actor, target) { return }

  edit account = @accounts[target]
  if action != :enable and account.session is some(ended) {
    expect redirects_to(ended.get("/"), "/login")
  }

  if action == :password { account.password = new_password }
  is_enabled = action == :enable or (action == :password and account.session is not none)
  login = try_login(on.name, account.password)
  account.session = if is_enabled { as_user(on.name).with_login(login) } else { none }
}

// Each person is in or out as they should be, and is offered just the forms that they may use.
fn Staff.check(self) {
  for actor, account in @accounts {
    session = account.session else {
      expect try_login(account.person.name, account.password).contains("That account is disabled.")
      continue
    }

    page = session.get("/technicians")
    expect page.status() == if account.person == :ann { 403 } else { 200 }
    for target, other in @accounts {
      path = account_of(other.person.name)
      toggle: Str = if other.session is none { "enable" } else { "disable" }
      for action in [toggle, "password"] {
        expect page.contains("{path}/{action}") == @may_manage(actor, target)
      }
    }
  }
}

test "an admin manages the technicians and the earlier admins, and nobody else" (steps: Steps) {
  set_time_limit(5m)
  with_server(() => {
    admin = signed_in("admin")
    var staff = Staff {
      accounts: [
        Account { person: :admin, password, session: admin },
        Account { person: :ann, password, session: hire(admin, "ann") },
      ],
    }

    staff.start_as(:second)
    for at, step in steps {
      match step {
        :start_as(person) => staff.start_as(person)
        :act(by, action, on) => staff.act(by, action, on, "{other_password} {at}")
      }

      staff.check()
    }

    // Whatever has happened, a new admin can take over.
    staff.start_as(:third)
    staff.check()
  })
}
