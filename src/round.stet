// The rules of a round, which sets one override on many machines.
import json { Json }
import sql { Row }
import server/http
import ./machine_name { MachineName }
import ./outcome { Outcome }
import ./policy { Device }
import ./selection { Selection }

const max_machines = 1_000

pub type RoundName = MachineName

// In the order of a round's page.
pub table State | label: Str {
  failed        | "Failed"
  device_absent | "Device absent"
  no_report     | "No report"
  waiting       | "Waiting"
  canceled      | "Canceled"
  succeeded     | "Succeeded"
}

// What became of a machine's latest override in a round. The last two are from the boot that took
// it, if one has.
pub data Progress is Row { is_pending: Bool, is_applied: Bool?, outcome: Outcome? }

pub fn Progress.state(self) -> State {
  // The harm that must never happen: a machine that wasn't reimaged looks as if it was.
  claim (result is :succeeded) == (@is_applied == some(true) and @outcome == some(:succeeded))

  match (@is_applied, @outcome) {
    (some(false), _) => :device_absent
    (some(true), some(:succeeded)) => :succeeded
    (some(true), some(:failed)) => :failed
    (some(true), none) => :no_report
    // An override only ends at a boot or by a cancel.
    (none, _) => if @is_pending { :waiting } else { :canceled }
  }
}

// One of a round's machines.
pub data Member {
  round_id: Int,
  machine_id: Int,
  name: Text,
  override_id: Int,
  progress: Progress,
  handed_out_at: Moment?,
  detail: Text?,
  has_pending: Bool,      // from this round or not
  is_done: Bool = false,  // reimaged since the round started, by this round or not
}

// A statement of its own finds `is_done`, since a retry has to ask that twice.
pub Member is Row { skip is_done }

// Whether the round's page says "Already done", which would add nothing to Succeeded.
pub fn Member.is_marked_done(self) -> Bool { @is_done and @progress.state() != :succeeded }

// Whether the retry form begins with this machine in it.
pub fn Member.is_suggested(self) -> Bool {
  @progress.state() is :failed | :device_absent and not @is_done
}

// Why this machine can't be retried, if it can't.
fn Member.obstacle(self) -> Text? {
  if @progress.state() is :succeeded { return "{@name} has already succeeded." }
  if @is_done { return already_done(@name) }
  if @has_pending { already_pending(@name) } else { none }
}

// Why a form changed nothing. There's a sentence for each field, item or machine that's in the way.
pub data Refusal { status: u16, problems: List<Text> }

pub fn refuse_if_any(status: u16, problems: List<Text>) {
  claim succeeds == problems.is_empty()

  if not problems.is_empty() { fail Refusal { status, problems } }
}

// The form that starts a round, as it was typed.
pub data StartForm { name: Text = "", device: Text = "", machines: Text = "" }
pub StartForm is http.Form

// A round that hasn't started.
pub data Draft { name: RoundName, device: Device, machines: List<Text> }

// `known` is the name of each machine in the lab.
pub fn StartForm.draft(self, known: [Text]) -> Draft {
  claim if succeeds {
    result.name == @name and result.device == @device and 1 <= result.machines.size <= 1_000
  }

  claim if succeeds {
    result.machines == Selection.of(selection.items(@machines), known).machines
  }

  items = selection.items(@machines)
  chosen = Selection.of(items, known)
  var problems = List<Text>()
  if broken_rule<RoundName>(@name) is some(rule) { problems.push("The name {rule}.") }
  if broken_rule<Device>(@device) is some(rule) { problems.push("The device {rule}") }
  problems.append(chosen.unmatched.map(matches_nothing))
  if chosen.machines.is_empty() { problems.push("A round needs at least one machine.") }
  if chosen.machines.size > max_machines {
    problems.push(
      "A round can have at most 1,000 machines, and this has {chosen.machines.size.with_commas()}."
    )
  }

  (name, device) = (RoundName.of(@name), Device.of(@device))
  if (name, device) is (some(valid_name), some(valid_device)) and problems.is_empty() {
    return Draft { name: valid_name, device: valid_device, machines: chosen.machines }
  }

  fail Refusal { status: 400, problems }
}

// Returns the message of T's `where` if `typed` fails it. Only a reader gives that, and `of`
// doesn't.
fn broken_rule<T: Json + Owned>(typed: Str) -> Text? {
  _ = json.decode<T>(json.quote(typed)) catch e { return "{e.reason}" }
  none
}

fn matches_nothing(item: Str) -> Text {
  if item == "*" {
    "A bare * is not allowed. Say how the names begin."
  } else {
    "No machine matches {item}"
  }
}

// The form that retries some of a round's machines, as it was typed.
pub data RetryForm { machines: Text = "", retries: Text = "" }
pub RetryForm is http.Form

// Returns the members to retry, in a round that has had `retries` already.
pub fn RetryForm.chosen(self, members: [Member], retries: Int) -> List<Member> {
  claim if succeeds { @retries.to_u64() is some(sent) and sent == retries }

  // The harm that must never happen: a machine that's done, or isn't listed, is reimaged.
  claim if succeeds {
    every member in result {
      members.has(member)
        and selection.items(@machines).has(member.name)
        and member.progress.state() != :succeeded
        and not member.is_done
        and not member.has_pending
    }
  }

  items = selection.items(@machines)
  sent = @retries.to_u64()
  names = Set.of(members.map(member => copy member.name))
  var mistakes =
    items.filter(item => not names.has(item)).map(item => "This round has no machine called {item}")
  if items.is_empty() { mistakes.push("A retry needs at least one machine.") }
  if sent is none { mistakes.push("The field “retries” must be a whole number.") }
  refuse_if_any(400, mistakes)

  chosen = members.filter(member => items.has(member.name))
  var conflicts = chosen.filter_map(member => member.obstacle()).sorted()
  if sent is some(count) and count != retries {
    conflicts.push("This form is out of date, or was sent already: “retries” is now {retries}.")
  }

  refuse_if_any(409, conflicts)
  chosen
}

pub fn refuse_done(members: [Member]) {
  claim succeeds == every member in members { not member.is_done }

  mended = members.filter(member => member.is_done)
  refuse_if_any(409, mended.map(member => already_done(member.name)).sorted())
}

fn already_done(machine: Str) -> Text { "{machine} is already done." }

pub fn already_pending(machine: Str) -> Text { "{machine} already has an override pending." }
