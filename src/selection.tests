const lab: List<Text> = ["b-1", "a-2", "a-10", "a-1", "a", "a_1", "ab1"]

fn select(typed: Str) -> Selection { Selection.of(items(typed), lab) }

expect select("b-1\r\n a-*\ta-1 b-1")
  == Selection { machines: ["a-1", "a-10", "a-2", "b-1"], unmatched: [] }

expect select("a-1").machines == ["a-1"]
expect select("a-1*").machines == ["a-1", "a-10"]
expect select("a_*").machines == ["a_1"]
expect select(" \r\n") == Selection { machines: [], unmatched: [] }

expect select("* ** a** *1 a*1 a% A-* a-1, c-9 z* c-9 a") == Selection {
  machines: ["a"],
  unmatched: ["*", "**", "a**", "*1", "a*1", "a%", "A-*", "a-1,", "c-9", "z*"],
}

// There are few letters, so that names often begin alike.
type Letter = a | b
type Word = List<Letter> where it.size <= 3
data Item { word: Word, is_starred: Bool }

fn spelled(word: Word) -> Text { word.map(letter => "{letter.name}").join("") }

fn Item.typed(self) -> Text {
  spelled(@word) + if @is_starred { "*" } else { "" }
}

fn Item.covers(self, name: Word) -> Bool {
  if @is_starred {
    not @word.is_empty() and name.first_items(@word.size) == @word
  } else {
    name == @word
  }
}

test "a list selects what trying each item on each machine would" (
  list: List<Item>,
  words: List<Word>,
) {
  known = Set.of(words).keys()
  expect Selection.of(list.map(item => item.typed()), known.map(spelled)) == Selection {
    machines: known.filter(name => list.any(item => item.covers(name))).map(spelled).sorted(),
    unmatched: list
      .filter(item => not known.any(name => item.covers(name)))
      .map(item => item.typed()),
  }
}
