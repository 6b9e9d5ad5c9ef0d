// What a machine or a round may be called.

pub type MachineName = Text
  where is_machine_name(it),
    "must be 1 to 64 lower-case letters, digits or the characters . _ -, and begin with a letter or a digit"

fn is_machine_name(name: Str) -> Bool {
  first = name.bytes.first() else return false
  name.size <= 64
    and first is 'a'..='z' | '0'..='9'
    and name.bytes.all(byte => byte is 'a'..='z' | '0'..='9' | '.' | '_' | '-')
}
