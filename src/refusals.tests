// Which answer a request gets when more than one could apply. The steps go on in order, on one
// server.
import server/scenarios { Reply }
import ./lab { OpenForm, refusal, retry_form, set_override, with_server }
import ./story { Story }

with scenarios

fn Story.why_not_resumed(self, name: Str) -> Text {
  reply = lab.resume(@machines[name], "disk installer")
  expect reply.status() == 409
  reply.text_at("message")
}

fn Story.resume_before_any_boot(self) {
  cancel = set_override(@admin, "t-1", "installer")
  expect @why_not_resumed("t-1") == "An override is pending, which only a new boot can take."
  expect lab.submit(@admin, cancel).status() == 303
  expect @why_not_resumed("t-1") == "This machine has never booted."
}

// The round is called t-1, like one of its machines.
fn Story.mend_outside_the_round(self) {
  lab.start_round(@admin, "t-1", "t-1 t-2 t-3 t-4")
  _ = @boot("t-1", "disk", "disk")
  _ = @take_installer("t-2")
  @reimage("t-3", "succeeded")
  for name in ["t-1", "t-2"] {
    _ = set_override(@admin, name, "installer")
    @reimage(name, "succeeded")
  }

  handed_out_at = lab.cells(@admin.get("/machines/t-2"))[1][0]
  expect lab.round_rows(@admin, "t-1") == [
    "t-1 Device absent Already done",
    "t-2 No report Already done Handed out {handed_out_at}",
    "t-4 Waiting",
    "t-3 Succeeded",
  ]
  expect retry_form(@admin, "t-1") == ("", "0")
}

fn Story.retry_with_everything_in_the_way(self) {
  _ = set_override(@admin, "t-1", "installer")
  reasons: List<Text> = [
    "t-1 is already done.",
    "t-2 is already done.",
    "t-3 has already succeeded.",
    "t-4 already has an override pending.",
    "This form is out of date, or was sent already: “retries” is now 0.",
  ]
  expect refusal(lab.retry(@admin, "t-1", "t-4 t-3 t-2 t-1", 1)) == (409, reasons)
  expect retry_form(@admin, "t-1") == ("", "0")
}

fn Story.try_padded_round(self, spaces: Size) -> Reply {
  @admin.post("/rounds", "name=big&device=installer&machines=t-3{"+".repeat(spaces)}", :form)
}

fn Story.start_from_a_large_form(self) {
  expect @try_padded_round(140_000).status() == 413
  expect @admin.get("/rounds/big").status() == 404
  expect @try_padded_round(130_000).status() == 303
}

fn Story.boot_with_an_unknown_field(self) {
  body = `{"present":["é"],"id":1}`
  for (bytes, code) in [(copy body.bytes, "unknown_name"), (lab.latin_1(body), "bad_request")] {
    reply = @machines["t-1"].call_with_bytes("POST", "/boots", bytes)
    expect reply.status() == 400
    expect reply.text_at("error") == code and reply.text_at("field") == "id"
  }

  _ = @take_installer("t-1")
}

fn Story.save_from_an_outdated_page(self) {
  form = lab.open_policy(@admin, "t-2")
  expect lab.set_policy(@admin, "t-2", "network").status() == 303
  expect lab.save(@admin, OpenForm { ..form, entries: "usb disk" }).status() == 400
  expect lab.save(@admin, OpenForm { ..form, entries: "usb" }).status() == 409
  expect lab.open_policy(@admin, "t-2").entries == "network"
}

test "a request with several things in its way is refused for the right ones" {
  with_server(() => {
    story = Story(["t-1", "t-2", "t-3", "t-4"])
    story.resume_before_any_boot()
    story.mend_outside_the_round()
    story.retry_with_everything_in_the_way()
    story.start_from_a_large_form()
    story.boot_with_an_unknown_field()
    story.save_from_an_outdated_page()
  })
}
