// The machines that a technician's list stands for, as in "rack4-* rack5-01".

// `machines` is in order, with none twice. `unmatched` is the items that stand for no machine.
pub data Selection { machines: List<Text>, unmatched: List<Text> }

// Splits a list at spaces and lines, and drops its repeats.
pub fn items(typed: Str) -> List<Text> { Set.of(typed.words().map(word => "{word}")).keys() }

// `known` is the name of each machine in the lab.
pub fn Selection.of(items: [Text], known: [Text]) -> Selection {
  // The harm that must never happen: a machine that nobody asked for is reimaged.
  claim every name in result.machines {
    any item in items { stands_for(item, name) }
  }

  names = known.sorted()
  var chosen = Set<Text>(), unmatched = List<Text>()
  for item in items {
    found = matching(item, names)
    if found.is_empty() { unmatched.push(item) }
    chosen.extend(found)
  }

  Selection { machines: names.filter(name => chosen.has(name)), unmatched }
}

// `names` is sorted, so an item's are side by side, and a long list doesn't read the whole lab for
// each of its items.
fn matching(item: Str, names: [Text]) -> [Text] {
  claim every name in result { stands_for(item, name) }

  first = names.partition_point(name => name < item.trim_suffix("*"))
  var end = first
  while end < names.size and matches(item, names[end]) { end += 1 }
  names[first..end]
}

// A bare "*" matches nothing, since one slip mustn't reimage the whole lab.
fn matches(item: Str, name: Str) -> Bool {
  claim if result { stands_for(item, name) }

  prefix = item.strip_suffix("*") else return item == name
  not prefix.is_empty() and name.starts_with(prefix)
}

spec fn stands_for(item: Str, name: Str) -> Bool {
  item == name
    or (item.size >= 2
      and item.ends_with("*")
      and name.bytes.starts_with(item.bytes[..item.size - 1]))
}
