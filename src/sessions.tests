import server/scenarios { anonymous }
import ./lab { password, redirects_to, signed_in, submit, try_login, with_server }

with scenarios

test "the machines are listed only between signing in and signing out" {
  with_server(() => {
    expect redirects_to(anonymous().get("/"), "/login")
    expect anonymous().get("/login").contains("Sign in")

    admin = signed_in("admin")
    expect admin.get("/").contains("No machines yet.")
    expect redirects_to(submit(admin, "/logout"), "/login")
    expect redirects_to(admin.get("/"), "/login")
  })
}

test "a wrong password and an unknown name get the same refusal" {
  with_server(() => {
    (wrong, unknown) = (try_login("admin", "not the password"), try_login("nobody", password))
    expect wrong.status() == 401 and unknown.status() == 401
    expect wrong.body == unknown.body
    expect wrong.contains("Wrong name or password")
  })
}
