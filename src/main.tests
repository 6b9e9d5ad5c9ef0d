// These tests run the real server beside an empty database, on a simulated network and clock.
import keys { FakeKeys }
import sql
import server/db { Schema }
import server/scenarios { anonymous }
import server/test_db

with scenarios

// The test database accepts any client, so its password is empty.
with Keys, KeyChecks = FakeKeys.with_keys([("DATABASE_URL", "".bytes)])

test "the first page lists the machines" {
  inserts: [Sql] = ["insert into machine (name) values ('rack-1')"]
  test_db.run(main, database.Migrations.steps, inserts: inserts, () => {
    expect anonymous().get("/").contains("rack-1")
  })
}
