// The rules of a round, which sets one override on many machines.
import sql { Row }
import server/http
import ./fleet { MachineName, Outcome }
import ./policy { Device }
import ./selection { Selection }

const max_machines = 1_000

pub type RoundName = MachineName

// In the order of a round's page.
pub table State | label: Str {
  failed        | "Failed"
  device_absent | "Device absent"
  no_report     | "No report"
  waiting       | "Waiting"
  canceled      | "Canceled"
  succeeded     | "Succeeded"
}

// What became of a machine's latest override in a round. The last two are from the boot that took
// it, if one has.
pub data Progress is Row { is_pending: Bool, is_applied: Bool?, outcome: Outcome? }

pub fn Progress.state(self) -> State {
  // The harm that must never happen: a machine that wasn't reimaged looks as if it was.
  claim (result is :succeeded) == (@is_applied == some(true) and @outcome == some(:succeeded))

  match (@is_applied, @outcome) {
    (some(false), _) => :device_absent
    (some(true), some(:succeeded)) => :succeeded
    (some(true), some(:failed)) => :failed
    (some(true), none) => :no_report
    // An override only ends at a boot or by a cancel.
    (none, _) => if @is_pending { :waiting } else { :canceled }
  }
}

// Why a form changed nothing. There's a sentence for each field, item or machine that's in the way.
pub data Refusal { status: u16, problems: List<Text> }

pub fn refuse_if_any(status: u16, problems: List<Text>) {
  claim succeeds == problems.is_empty()

  if not problems.is_empty() { fail Refusal { status, problems } }
}

// The form that starts a round, as it was typed.
pub data StartForm { name: Text = "", device: Text = "", machines: Text = "" }
pub StartForm is http.Form

// A round that hasn't started.
pub data Draft { name: RoundName, device: Device, machines: List<Text> }

// `known` is the name of each machine in the lab.
pub fn StartForm.draft(self, known: [Text]) -> Draft {
  claim if succeeds {
    result.name == @name and result.device == @device and 1 <= result.machines.size <= 1_000
  }

  items = selection.items(@machines)
  chosen = Selection.of(items, known)
  (name, device) = (RoundName.of(@name), Device.of(@device))
  var problems = List<Text>()
  if name is none {
    problems.push(
      "The name must be 1 to 64 lower-case letters, digits or the characters . _ -, and begin with a letter or a digit."
    )
  }

  if device is none {
    problems.push("The device must be 1 to 64 lower-case letters, digits or the characters . _ : -")
  }

  problems.append(chosen.unmatched.map(matches_nothing))
  if chosen.machines.is_empty() { problems.push("A round needs at least one machine.") }
  if chosen.machines.size > max_machines {
    problems.push(
      "A round can have at most 1,000 machines, and this has {chosen.machines.size.with_commas()}."
    )
  }

  if (name, device) is (some(valid_name), some(valid_device)) and problems.is_empty() {
    return Draft { name: valid_name, device: valid_device, machines: chosen.machines }
  }

  fail Refusal { status: 400, problems }
}

fn matches_nothing(item: Str) -> Text {
  if item == "*" {
    "A bare * is not allowed. Say how the names begin."
  } else {
    "No machine matches {item}"
  }
}

pub fn has_pending(machine: Str) -> Text { "{machine} already has an override pending." }
