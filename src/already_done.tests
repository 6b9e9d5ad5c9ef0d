// Machines that were mended after their round started. round_races.tests has those that are mended
// during a retry.
import server/scenarios
import ./lab {
  all_pending, boot, enroll, refusal, report, retry, retry_form, round_counts, round_rows,
  set_override, signed_in, start_round, submit, with_server,
}
import ./story { Story }

with scenarios

fn Story.mend_in_another_round(self) {
  start_round(@admin, "w1", "d-*")
  for name in ["d-1", "d-2"] { @reimage(name, "failed") }
  _ = @take_installer("d-3")
  start_round(@admin, "w2", "d-1")
  @reimage("d-1", "succeeded")
  @boot_and_succeed("d-2", "disk installer", "disk")

  expect @rows("w1") == ["d-1 Failed Already done", "d-2 Failed", "d-3 No report"]
  expect round_counts(@admin, "w1")
    == "2 Failed, 0 Device absent, 1 No report, 0 Waiting, 0 Canceled, 0 Succeeded"
  expect refusal(retry(@admin, "w1", "d-1 d-2", 0)) == (409, ["d-1 is already done."])
  expect retry_form(@admin, "w1") == ("d-2", "0") and all_pending() == []
  expect @rows("w2") == ["d-1 Succeeded"]
}

fn Story.mend_by_hand(self) {
  _ = set_override(@admin, "d-2", "usb")
  @boot_and_succeed("d-2", "disk usb", "usb disk")
  expect @rows("w1")[1] == "d-2 Failed"
  _ = set_override(@admin, "d-2", "installer")
  @boot_and_succeed("d-2", "disk", "disk")
  expect @rows("w1")[1] == "d-2 Failed"

  _ = set_override(@admin, "d-2", "installer")
  @reimage("d-2", "succeeded")
  expect @rows("w1")[1] == "d-2 Failed Already done" and retry_form(@admin, "w1").0 == ""
}

fn Story.break_again(self) {
  start_round(@admin, "w3", "d-2")
  expect @rows("w3") == ["d-2 Waiting"]
  @reimage("d-2", "failed")
  expect @rows("w1")[1] == "d-2 Failed" and retry_form(@admin, "w1").0 == "d-2"
}

test "an old round marks a machine that has since been mended, and won't retry it" {
  with_server(() => {
    story = Story(["d-1", "d-2", "d-3"])
    story.mend_in_another_round()
    story.mend_by_hand()
    story.break_again()
  })
}

test "a success that's reported after a retry is marked, and leaves the retry's override pending" {
  with_server(() => {
    admin = signed_in("admin")
    machine = enroll(admin, "d-3", "disk")
    start_round(admin, "w1", "d-3")
    id = boot(machine, "disk installer").int_at("id")
    expect retry(admin, "w1", "d-3", 0).status() == 303
    expect report(machine, id, "succeeded").status() == 204
    expect round_rows(admin, "w1") == ["d-3 Waiting Already done"]
    expect all_pending() == ["d-3 installer"]

    expect submit(admin, "/rounds/w1/cancel").status() == 303
    expect round_rows(admin, "w1") == ["d-3 Canceled Already done"]
    expect refusal(retry(admin, "w1", "d-3", 1)) == (409, ["d-3 is already done."])
    expect all_pending() == []
  })
}
