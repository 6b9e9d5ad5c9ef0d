// Which devices a machine has, going by the names that it reported.
import ./policy { Device }

const max_shown = 10
const max_shown_chars = 64

// `ignored` is the first few names that no policy could list, as the history shows them, and
// `more_ignored` counts the rest.
pub data Presence { devices: List<Device>, ignored: List<Text>, more_ignored: Int }

pub fn Presence.of(names: [Text]) -> Presence {
  // Whatever else is in the list, it neither hides a device nor passes for one.
  claim every device: Device { result.devices.has(device) == names.has(device) }
  claim result.devices.size + result.ignored.size + result.more_ignored == names.size

  var devices = List<Device>(), ignored = List<Text>(), more_ignored = 0
  for name in names {
    if Device.of(name) is some(device) {
      devices.push(device)
    } else if ignored.size < max_shown {
      ignored.push(as_shown(name))
    } else {
      more_ignored += 1
    }
  }

  Presence { devices, ignored, more_ignored }
}

fn as_shown(name: Str) -> Text {
  var shown = ""
  for char in name.first_chars(max_shown_chars).chars {
    shown.push_char(if "{char}".has_controls() { '?' } else { char })
  }

  shown
}
