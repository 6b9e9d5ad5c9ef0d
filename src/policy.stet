// A machine's boot policy, and the order that it gives.
import json { Json }

// Names are compared exactly, so capitals are refused. Otherwise a machine that reported "USB"
// would silently skip its policy's "usb".
pub type Device = Text
  where is_device_name(it), "must be 1 to 64 lower-case letters, digits or the characters . _ : -"

fn is_device_name(name: Str) -> Bool {
  1 <= name.size <= 64
    and name.bytes.all(byte => byte is 'a'..='z' | '0'..='9' | '.' | '_' | ':' | '-')
}

// `fallback` takes the place of `device` when that's absent.
pub data Entry { device: Device, fallback: Device? = none }

// `fallback` is the machine's declared fallback, for when no listed device is present.
pub data Policy { entries: List<Entry>, fallback: Device }
pub Policy is Json { is_saved = true }

// Returns the devices to try, first to last. `first` is an override's device.
pub fn Policy.boot_order(self, first: Device?, present: [Device]) -> List<Device> {
  claim not result.is_empty()
  claim has_no_repeats(result)
  claim if any_is_present(@entries, first, present) {
    every device in result { present.has(device) }
  } else {
    result.size == 1 and result[0] == @fallback
  }

  claim if first is some(device) and present.has(device) { result[0] == device }

  // Nothing that's called for is left out, and nothing else is put in.
  claim every device: Device {
    if is_called_for(@entries, device, present) { result.has(device) }
  }

  claim if any_is_present(@entries, first, present) {
    every device in result {
      first == some(device) or is_called_for(@entries, device, present)
    }
  }

  claim is_in_policy_order(result, @entries, first, present)

  var order = List<Device>()
  if first is some(device) and present.has(device) { order.push(device) }
  for at, entry in @entries {
    invariant every device in order {
      first == some(device) or is_called_for(@entries[..at], device, present)
    }

    if entry.choose(present) is some(device) and not order.has(device) { order.push(device) }
  }

  if order.is_empty() { order.push(@fallback) }
  order
}

fn Entry.choose(self, present: [Device]) -> Device? {
  if present.has(@device) { return @device }
  fallback = try @fallback
  if present.has(fallback) { fallback } else { none }
}

// ## The terms of the claims

pub spec fn has_no_repeats(order: [Device]) -> Bool {
  every later in 0..order.size {
    every earlier in 0..later { order[earlier] != order[later] }
  }
}

pub spec fn any_is_present(entries: [Entry], first: Device?, present: [Device]) -> Bool {
  (first is some(device) and present.has(device)) or any entry in entries {
    present.has(entry.device) or (entry.fallback is some(fallback) and present.has(fallback))
  }
}

spec fn calls_for(entry: Entry, device: Device, present: [Device]) -> Bool {
  present.has(device)
    and (entry.device == device
      or (entry.fallback == some(device) and not present.has(entry.device)))
}

spec fn is_called_for(entries: [Entry], device: Device, present: [Device]) -> Bool {
  any entry in entries { calls_for(entry, device, present) }
}

// Apart from an override, a device only comes before another if an earlier entry calls for it.
spec fn is_in_policy_order(
  order: [Device],
  entries: [Entry],
  first: Device?,
  present: [Device],
) -> Bool {
  every later in 0..order.size {
    every earlier in 0..later {
      every at in 0..entries.size {
        if first != some(order[earlier]) and calls_for(entries[at], order[later], present) {
          is_called_for(entries[..at], order[earlier], present)
        }
      }
    }
  }
}
