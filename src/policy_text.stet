// A policy's entries as a technician types them: one on each line, as "network" or "usb else disk".
import error
import ./policy { Device, Entry }

const max_entries = 100

// Blank lines are skipped. Fails with 400, and says which line is wrong.
pub fn parse(text: Str) -> List<Entry> {
  var entries = List<Entry>()
  for index, line in text.lines() {
    if line.is_blank() { continue }
    entries.push(
      parse_entry(line) else fail error.bad_request(
        "Line {index + 1} should be like \"network\" or \"usb else disk\", in lower case."
      )
    )
  }

  error.check(entries.size <= max_entries, "A policy can have at most {max_entries} entries.")
  entries
}

fn parse_entry(line: Str) -> Entry? {
  match line.words().list() {
    [device] => Entry { device: try Device.of(device) }
    [device, "else", fallback] => Entry {
      device: try Device.of(device),
      fallback: try Device.of(fallback),
    }
    else => none
  }
}

pub fn format(entries: [Entry]) -> Text { entries.map(format_entry).join("\n") }

pub fn format_entry(entry: Entry) -> Text {
  if entry.fallback is some(fallback) { "{entry.device} else {fallback}" } else { entry.device }
}
