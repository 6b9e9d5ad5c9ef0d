// Helpers for the tests that follow a few machines through many steps on one server. Each of those
// adds its own steps as methods.
import server/scenarios { TestClient }
import ./lab

pub data Story { admin: TestClient, machines: Map<Text, TestClient> }

// Adds the machines, each with a key and the same policy.
pub fn Story.new(names: [Text], entries: Str = "disk") -> Story {
  admin = lab.signed_in("admin")
  Story { admin, machines: Map.of(names, name => (copy name, lab.enroll(admin, name, entries))) }
}

// Boots a machine, checks that it's given `order`, and returns the boot's id.
pub fn Story.boot(self, name: Str, present: Str, order: Str) -> Int {
  reply = lab.boot(@machines[name], present)
  expect lab.order_of(reply) == order
  reply.int_at("id")
}

pub fn Story.report(self, name: Str, boot_id: Int, outcome: Str, detail: Str = "") {
  expect lab.report(@machines[name], boot_id, outcome, detail).status() == 204
}

pub fn Story.boot_and_succeed(self, name: Str, present: Str, order: Str) {
  @report(name, @boot(name, present, order), "succeeded")
}

// Boots a machine whose override is for the installer, and returns the boot's id.
pub fn Story.take_installer(self, name: Str) -> Int {
  @boot(name, "disk installer", "installer disk")
}

pub fn Story.reimage(self, name: Str, outcome: Str) {
  @report(name, @take_installer(name), outcome)
}

// Like `lab.round_rows`, without the times.
pub fn Story.rows(self, round: Str) -> List<Text> {
  lab.round_rows(@admin, round).map(row => "{row.cut_text(" Handed out ").0}")
}
