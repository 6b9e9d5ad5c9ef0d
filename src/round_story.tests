// One round from its start to its last retry, on one server. round_races.tests has two that start
// at once, and test/rounds.py has one of 1,000 machines.
import server/scenarios { kill, start }
import ./lab {
  all_pending, boot, order_of, refusal, retry, round_counts, submit, try_round, with_server,
}
import ./story { Story }

with scenarios

fn Story.refuse_starts(self) {
  _ = lab.set_override(@admin, "b-1", "usb")
  expect refusal(try_round(@admin, "week-2", "a-* b-1"))
    == (409, ["b-1 already has an override pending."])
  expect refusal(try_round(@admin, "week-2", "a-* b-1 c-9 z*"))
    == (400, ["No machine matches c-9", "No machine matches z*"])
  expect try_round(@admin, "week-2", "*").status() == 400
  expect all_pending() == ["b-1 usb"] and @admin.get("/rounds/week-2").status() == 404
}

fn Story.preview_and_start(self) {
  preview = try_round(@admin, "week-2", "a-* a-1", "/round-preview")
  expect preview.status() == 200 and lab.machines_field(preview) == "a-1\na-2\na-3\na-4\na-5"
  expect all_pending() == ["b-1 usb"]

  lab.start_round(@admin, "week-2", "a-* a-1")
  expect round_counts(@admin, "week-2").contains(" 5 Waiting")
  expect @rows("week-2")
    == ["a-1 Waiting", "a-2 Waiting", "a-3 Waiting", "a-4 Waiting", "a-5 Waiting It has no key"]
  expect lab.linked_rounds(@admin.get("/machines/a-1")) == ["week-2"]
  expect lab.try_override(@admin, "a-1", "usb").status() == 409
}

// Returns the boot of a-3, which has no report.
fn Story.power_on(self) -> Int {
  ids = ["a-1", "a-2", "a-3"].map(name => @take_installer(name))
  @report("a-1", ids[0], "succeeded")
  @report("a-2", ids[1], "failed", "no kernel")
  absent = boot(@machines["a-4"], "disk")
  expect order_of(absent) == "disk" and absent.json_at("override.applied") == "false"
  @report("a-4", absent.int_at("id"), "succeeded")
  @boot_and_succeed("a-2", "disk installer", "disk")

  expect @rows("week-2") == [
    "a-2 Failed no kernel",
    "a-4 Device absent",
    "a-3 No report",
    "a-5 Waiting It has no key",
    "a-1 Succeeded",
  ]
  expect lab.retry_form(@admin, "week-2") == ("a-2\na-4", "0")
  ids[2]
}

fn Story.refuse_after_restart(self) {
  before = @admin.get("/rounds/week-2").body
  kill()
  start([])
  expect try_round(@admin, "week-2", "a-* a-1").status() == 409
  expect retry(@admin, "week-2", "a-1 a-2", 0).status() == 409
  expect retry(@admin, "week-2", "a-2 b-1", 0).status() == 400
  expect @admin.get("/rounds/week-2").body == before
  expect all_pending() == ["a-5 installer", "b-1 usb"]
}

fn Story.retry_once(self, unreported: Int) {
  expect retry(@admin, "week-2", "a-2 a-3 a-4", 0).status() == 303
  expect round_counts(@admin, "week-2")
    == "0 Failed, 0 Device absent, 0 No report, 4 Waiting, 0 Canceled, 1 Succeeded"
  @report("a-3", unreported, "succeeded")
  expect @rows("week-2").has("a-3 Waiting Already done")

  @reimage("a-2", "failed")
  expect retry(@admin, "week-2", "a-2", 0).status() == 409
  expect @rows("week-2")[0] == "a-2 Failed"
}

fn Story.cancel_and_retry(self) {
  expect submit(@admin, lab.cancel_path(@admin, "a-3")).status() == 303
  _ = lab.set_override(@admin, "a-3", "installer")
  expect submit(@admin, "/rounds/week-2/cancel").status() == 303
  canceled: List<Text> = [
    "a-2 Failed",
    "a-3 Canceled Already done",
    "a-4 Canceled",
    "a-5 Canceled",
    "a-1 Succeeded",
  ]
  expect @rows("week-2") == canceled and all_pending() == ["a-3 installer", "b-1 usb"]

  expect refusal(retry(@admin, "week-2", "a-3 a-4", 1)) == (409, ["a-3 is already done."])
  @reimage("a-3", "succeeded")
  expect @rows("week-2") == canceled
  expect retry(@admin, "week-2", "a-4", 1).status() == 303
  expect @rows("week-2").has("a-4 Waiting")
}

test "a round is started, followed, retried and canceled" {
  with_server(() => {
    story = Story(["a-1", "a-2", "a-3", "a-4", "b-1"])
    lab.add_machine(story.admin, "a-5", "disk")
    story.refuse_starts()
    story.preview_and_start()
    unreported = story.power_on()
    story.refuse_after_restart()
    story.retry_once(unreported)
    story.cancel_and_retry()
  })
}
