// Reads the bodies of the machines' requests. A machine may pass on a label or a log just as it
// found it, and that mustn't cost it its boot order or its report.
import json { Json, RawJson }
import server/http { Body, Later }
import ./outcome { Outcome }

const max_detail_chars = 2_000

type Name = AnyString where not it.is_null, "must be a string"
type Present = List<Name> where it.size <= 1_000, "can have at most 1,000 devices"

pub data BootRequest is Json { present: Present }

pub fn BootRequest.names(self) -> List<Text> { @present.map(name => copy name.text) }

pub data Report is Json { outcome: Outcome, detail: AnyString? }

// Postgres can't store a NUL.
pub fn Report.kept_detail(self) -> Text {
  detail = @detail else return ""
  detail.text.first_chars(max_detail_chars).replace("\0", "?")
}

// Any JSON string, or null, whose text is empty. Half of a surrogate pair becomes U+FFFD, where a
// Text would be refused. An `AnyString?` is only none if its field is left out, and not for null.
pub type AnyString { text: Text, is_null: Bool = false }

pub AnyString is StandIn {
  rejection = "must be a string"

  fn stand_in(self) -> RawJson {
    json.encode_raw(if @is_null { none } else { some(@text) })
  }

  fn from_stand_in(take value: RawJson) -> AnyString? {
    if value.text() == "null" { return AnyString { text: "", is_null: true } }
    AnyString { text: try json.unquote(value.text()) }
  }
}

// `body` and `typed` are the same body, for two readers. The library's, `typed`, refuses bytes that
// aren't UTF-8, so such a body has those replaced by U+FFFD and goes to `json.decode_strict`. That
// one can't take every body, because its replies differ:
// - An unknown field's code is `bad_request` and not `unknown_name`, and has another message.
// - It skips a leading byte order mark, which the library's refuses.
//
// One input that did both would need the opt-out `Request.any_sent`, which package.stet forbids.
pub fn read_json<T: Json + http.Input + Owned>(body: Body, typed: Later<T>) -> T {
  if body.bytes.utf8() is not none { return typed.read() }
  json.decode_strict<T>(body.bytes.utf8_lossy()) catch e {
    fail json.Error { ..e, from_request: true }
  }
}
