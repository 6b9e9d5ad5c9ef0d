import json
import server/scenarios { TestClient, anonymous, kill, start, wait }
import server/test_db
import ./lab { boot, enroll, has_pending, order_of, set_override, signed_in, submit, with_server }
import ./outcome { Outcome }

with scenarios

test "each machine gets the order from its own policy, as that is now" {
  with_server(() => {
    admin = signed_in("admin")
    first = enroll(admin, "rack-1", "usb else disk\nnetwork\ndisk")
    second = enroll(admin, "rack-2", "disk\nusb")
    expect order_of(boot(first, "network disk usb")) == "usb network disk"
    expect order_of(boot(first, "network disk disk")) == "disk network"
    expect order_of(boot(second, "network disk usb")) == "disk usb"
    expect order_of(boot(second, "network")) == "shell"

    _ = lab.set_policy(admin, "rack-2", "network", "rescue")
    expect order_of(boot(second, "network disk usb")) == "network"
    expect order_of(boot(second, "")) == "rescue"
  })
}

test "a machine is refused in JSON" {
  with_server(() => {
    machine = enroll(signed_in("admin"), "rack-1", "disk")
    expect boot(anonymous(), "disk").text_at("error") == "bad_key"
    expect machine.post("/boots", `{"present": ["disk", 7]}`).text_at("field") == "present[1]"
    expect machine.post("/boots", "\{}").text_at("field") == "present"
    expect machine.post("/boots", `{"present": [], "id": 1}`).text_at("error") == "unknown_name"
    not_utf8 = lab.latin_1(`{"present": ["Clé", 7]}`)
    expect machine.call_with_bytes("POST", "/boots", not_utf8).text_at("field") == "present[1]"
    expect boot(machine, "disk ".repeat(1_001)).status() == 400
    expect machine.get("/boots").status() == 405
  })
}

test "an override is shown until its machine's next boot, which alone gets it" {
  with_server(() => {
    admin = signed_in("admin")
    (machine, other) = (enroll(admin, "rack-1", "disk"), enroll(admin, "rack-2", "disk"))
    _ = set_override(admin, "rack-1", "installer")
    expect admin.get("/").body.contains("<b>installer</b> <small>set by admin, 2027-03-01 09:00:")

    // Neither another machine, a refused request nor a new policy disturbs it.
    expect order_of(boot(other, "disk installer")) == "disk"
    expect machine.post("/boots", `{"present": [7]}`).status() == 400
    _ = lab.set_policy(admin, "rack-1", "network\ndisk")
    expect has_pending(admin, "rack-1") and not has_pending(admin, "rack-2")

    first = boot(machine, "disk installer")
    expect order_of(first) == "installer disk"
    expect first.json_at("override") == `{"device":"installer","applied":true}`
    expect not has_pending(admin, "rack-1")

    second = boot(machine, "disk installer")
    expect order_of(second) == "disk" and second.json_at("override") == "null"
  })
}

test "oddly named devices are ignored, and the history shows them" {
  with_server(() => {
    admin = signed_in("admin")
    machine = enroll(admin, "rack-1", "usb else disk\nnetwork")
    _ = set_override(admin, "rack-1", "installer")
    first = machine.post("/boots", `{"present": ["disk", "SanDisk Ultra", "USB", "installer"]}`)
    expect order_of(first) == "installer disk"
    expect first.json_at("override") == `{"device":"installer","applied":true}`

    second = machine.post("/boots", `{"present": ["", "a\u0000b", "<b>x</b>"]}`)
    expect order_of(second) == "shell" and second.json_at("override") == "null"
    expect lab.cells(admin.get("/machines/rack-1")).map(row => copy row[1]) == [
      "Ignored: “”, “a?b”, “&lt;b&gt;x&lt;/b&gt;”",
      "disk, installer Ignored: “SanDisk Ultra”, “USB”",
    ]
  })
}

// Each way to write a string in JSON. An escape may be a NUL, or half of a surrogate pair. High
// bytes are seldom UTF-8.
type Piece = text(Text) | escape(u16) | half_a_pair(u8) | long_run(Char) | high_bytes(List<u8>)
type Pieces = List<Piece> where it.size <= 3
type Names = List<Pieces> where it.size <= 15

fn Piece.in_json(self) -> List<u8> {
  quoted = match self {
    :text(text) => json.quote(text)
    :escape(unit) => "\"\\u{Int(unit).hex(4)}\""
    :half_a_pair(at) => "\"\\u{(0xd800 + 8 * Int(at)).hex(4)}\""
    :long_run(char) => json.quote("{char}".repeat(10_000))
    :high_bytes(bytes) => return bytes.map(byte => byte | 0x80)
  }

  copy quoted.bytes[1..quoted.size - 1]
}

fn json_string(pieces: [Piece]) -> List<u8> {
  concat([`"`, pieces.flat_map(piece => piece.in_json()), `"`])
}

test "whatever else a machine calls its devices, it gets the same answer" (names: Names) {
  set_time_limit(120s)
  strings = names.flat_map(name => concat([json_string(name), ","]))
  body = concat([`{"present":["drive-1",`, strings, `"stick-1"]}`])
  with_server(() => {
    admin = signed_in("admin")
    machine = enroll(admin, "rack-1", "drive-2 else drive-1")
    _ = set_override(admin, "rack-1", "stick-1")
    expect order_of(machine.call_with_bytes("POST", "/boots", body)) == "stick-1 drive-1"
    expect not has_pending(admin, "rack-1") and lab.boots_with_override() == 1

    id = machine.call_with_bytes("POST", "/boots", body).int_at("id")
    expect lab.resumes(machine.call_with_bytes("POST", "/boots/resume", body), id, "drive-1")
  })
}

test "a device's name can't pass for a pending override on its machine's page" {
  with_server(() => {
    admin = signed_in("admin")
    machine = enroll(admin, "rack-1", "disk")
    names: List<Text> = ["disk", "Pending override:", `<p class="warning">Pending override:`]
    expect order_of(lab.boot_with(machine, names)) == "disk"
    expect not has_pending(admin, "rack-1")
  })
}

test "half of a surrogate pair, or a very long name, is ignored like any other" {
  with_server(() => {
    admin = signed_in("admin")
    machine = enroll(admin, "rack-1", "disk")
    expect order_of(machine.post("/boots", `{"present": ["a\udcff", "d\u0069sk"]}`)) == "disk"
    expect order_of(boot(machine, "disk {"x".repeat(200_000)}")) == "disk"
    expect lab.cells(admin.get("/machines/rack-1")).map(row => copy row[1])
      == ["disk Ignored: “{"x".repeat(64)}”", "disk Ignored: “a\u{fffd}”"]
  })
}

test "a name that isn't UTF-8 is ignored, but a body that isn't JSON is refused" {
  with_server(() => {
    admin = signed_in("admin")
    machine = enroll(admin, "d-3", "disk")
    _ = set_override(admin, "d-3", "installer")
    labeled = lab.latin_1(`{"present": ["disk", "Clé USB", "installer"]}`)
    expect order_of(machine.call_with_bytes("POST", "/boots", labeled)) == "installer disk"
    expect lab.cells(admin.get("/machines/d-3"))[0][1]
      == "disk, installer Ignored: “Cl\u{fffd} USB”"

    only_odd = lab.latin_1(`{"present": ["diské"]}`)
    booted = machine.call_with_bytes("POST", "/boots", only_odd)
    expect order_of(booted) == "shell"
    resumed = machine.call_with_bytes("POST", "/boots/resume", only_odd)
    expect lab.resumes(resumed, booted.int_at("id"), "shell")

    _ = set_override(admin, "d-3", "installer")
    for name in ["a\tb", "é\tb"] {
      tabbed = lab.latin_1("\{\"present\": [\"disk\", \"{name}\"]}")
      expect machine.call_with_bytes("POST", "/boots", tabbed).status() == 400
    }

    expect has_pending(admin, "d-3")
  })
}

// refusals.tests has the other way in which `read_json`'s two readers differ.
test "a byte order mark is only refused in a body that's UTF-8" {
  with_server(() => {
    machine = enroll(signed_in("admin"), "rack-1", "disk")
    body = `{"present": ["disk", "Clé"]}`
    for (bytes, status) in [(copy body.bytes, 400), (lab.latin_1(body), 201)] {
      marked = concat(["\u{feff}", bytes])
      expect machine.call_with_bytes("POST", "/boots", marked).status() == status
    }
  })
}

test "anything but a list of up to 1,000 strings is refused, and leaves the override pending" {
  with_server(() => {
    admin = signed_in("admin")
    machine = enroll(admin, "rack-1", "disk")
    _ = set_override(admin, "rack-1", "usb")
    for present in [`["disk", 7]`, `["disk", null]`, `[["disk"]]`, `[{}]`, `"disk"`, "null"] {
      expect machine.post("/boots", "\{\"present\": {present}}").status() == 400
    }

    expect boot(machine, "usb {"USB ".repeat(1_000)}").status() == 400
    expect has_pending(admin, "rack-1") and admin.get("/machines/rack-1").contains("No boots yet.")
    expect order_of(boot(machine, "usb {"USB ".repeat(999)}")) == "usb"
    expect lab.cells(admin.get("/machines/rack-1"))[0][1]
      == "usb Ignored: {"“USB”, ".repeat(9)}“USB” and 989 more"
  })
}

test "an override whose device is absent is handed out as not applied" {
  with_server(() => {
    admin = signed_in("admin")
    machine = enroll(admin, "rack-1", "disk")
    _ = set_override(admin, "rack-1", "usb")
    first = boot(machine, "disk")
    expect order_of(first) == "disk"
    expect first.json_at("override") == `{"device":"usb","applied":false}`
    expect order_of(boot(machine, "disk usb")) == "disk"
  })
}

test "repeating an idempotency key doesn't repeat an override" {
  with_server(() => {
    admin = signed_in("admin")
    machine = enroll(admin, "rack-1", "disk").with_header("idempotency-key", "same")
    _ = set_override(admin, "rack-1", "usb")
    expect order_of(boot(machine, "disk usb")) == "usb disk"
    expect order_of(boot(machine, "disk usb")) == "disk"
  })
}

test "a canceled override isn't handed out, and a stale page can't cancel the next" {
  with_server(() => {
    admin = signed_in("admin")
    machine = enroll(admin, "rack-1", "disk")
    cancel = set_override(admin, "rack-1", "usb")
    expect lab.try_override(admin, "rack-1", "dvd").status() == 409
    expect submit(admin, cancel).status() == 303
    expect order_of(boot(machine, "disk dvd usb")) == "disk"

    _ = set_override(admin, "rack-1", "dvd")
    expect submit(admin, cancel).status() == 409
    expect order_of(boot(machine, "disk dvd usb")) == "dvd disk"
  })
}

test "an override is gone whether its boot succeeds, fails or never reports" {
  outcome = each("succeeded", "failed", "")
  with_server(() => {
    admin = signed_in("admin")
    machine = enroll(admin, "rack-1", "disk")
    _ = set_override(admin, "rack-1", "usb")
    first = boot(machine, "disk usb")
    expect order_of(first) == "usb disk"
    if outcome != "" {
      expect lab.report(machine, first.int_at("id"), outcome).status() == 204
    }

    kill()
    wait(48h)
    start([])
    expect not has_pending(admin, "rack-1")
    expect order_of(boot(machine, "disk usb")) == "disk"
  })
}

test "a boot's first report is final, and comes from its own machine" {
  with_server(() => {
    admin = signed_in("admin")
    (machine, other) = (enroll(admin, "rack-1", "disk"), enroll(admin, "rack-2", "disk"))
    id = boot(machine, "disk").int_at("id")
    expect lab.report(other, id, "succeeded").status() == 404
    expect lab.report(machine, id, "exploded").status() == 400

    for _ in 0..2 {
      expect lab.report(machine, id, "failed", "no kernel").status() == 204
    }

    expect lab.report(machine, id, "succeeded", "no kernel").text_at("error") == "already_reported"
    expect lab.report(machine, id, "failed", "no disk").text_at("error") == "already_reported"
    expect test_db.rows("select outcome, detail from boot") == [["failed", "no kernel"]]
  })
}

test "a failure with a long log reaches its round, and repeats go by what's kept of it" {
  with_server(() => {
    admin = signed_in("admin")
    machine = enroll(admin, "d-1", "disk")
    lab.start_round(admin, "w4", "d-1")
    id = boot(machine, "disk installer").int_at("id")
    kept = "é".repeat(2_000)
    log = kept + "y".repeat(1_000_000)
    for detail in [log, log, kept] {
      expect lab.report(machine, id, "failed", detail).status() == 204
      expect lab.round_rows(admin, "w4") == ["d-1 Failed {kept}"]
    }

    expect lab.retry_form(admin, "w4").0 == "d-1"
    expect lab.report(machine, id, "failed", "é".repeat(1_999)).status() == 409
  })
}

// `detail` is JSON.
fn send_report(machine: TestClient, id: Int, detail: [u8], outcome: Outcome = :failed) -> Int {
  body = concat(["\{\"outcome\": \"{outcome.name}\", \"detail\": ", detail, " }"])
  machine.call_with_bytes("PUT", "/boots/{id}/report", body).status()
}

test "a report's detail may be null or any string, in a body of up to 4 MiB" {
  with_server(() => {
    admin = signed_in("admin")
    machine = enroll(admin, "d-1", "disk")
    ids = List.filled_by(3, _ => boot(machine, "disk installer").int_at("id"))
    for detail in ["7", "false", `["log"]`, `{}`] {
      expect send_report(machine, ids[0], detail) == 400
    }

    expect send_report(machine, ids[0], "null") == 204
    expect machine.put("/boots/{ids[0]}/report", `{"outcome": "failed"}`).status() == 204
    expect send_report(machine, ids[0], `"null"`) == 409
    expect send_report(machine, ids[1], `"a\u0000b\ud800"`) == 204
    expect lab.report(machine, ids[2], "failed", "y".repeat(5 << 20)).status() == 413
    expect send_report(machine, ids[2], lab.latin_1(`"Clé"`)) == 204
    expect lab.cells(admin.get("/machines/d-1")).map(row => copy row[4])
      == ["Failed Cl\u{fffd}", "Failed a?b\u{fffd}", "Failed"]
  })
}

fn Piece.as_read(self) -> Text {
  match self {
    :text(text) => text
    :escape(unit) => "{Char.of(unit) else '\u{fffd}'}"
    :half_a_pair(_) => "\u{fffd}"
    :long_run(char) => "{char}".repeat(10_000)
    :high_bytes(_) => @in_json().utf8_lossy()
  }
}

// The pieces begin `room` characters before the cut. A dot after each keeps two halves from
// joining.
test "whatever its detail, a report is recorded and can be repeated" (
  outcome: Outcome,
  room: u8,
  pieces: Pieces,
) {
  set_time_limit(120s)
  var detail: List<Piece> = [:text("💥".repeat(2_000 - Int(room)))]
  for piece in pieces { detail.append([piece, :text(".")]) }
  whole = detail.map(piece => piece.as_read()).join("").replace("\0", "?")
  kept = whole.first_chars(2_000)
  with_server(() => {
    machine = enroll(signed_in("admin"), "rack-1", "disk")
    id = boot(machine, "disk").int_at("id")
    for _ in 0..2 {
      expect send_report(machine, id, json_string(detail), outcome) == 204
    }

    expect lab.report(machine, id, outcome.name, kept).status() == 204
    expect test_db.rows("select outcome, detail from boot") == [[outcome.name, kept]]
  })
}
