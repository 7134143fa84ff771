import random
import ./reading { read }
import ./samples { full_heading, heading, problems_in }

test "a zero-width space after a ticker doesn't make it another security" {
  history = read("{heading}2020-01-01,buy,ACME\u{200b},1,1,,,\n2020-01-02,buy,ACME,1,9,,,")
  expect history.securities == ["ACME"]
}

// A soft hyphen, spaces and joiners of no width, direction marks, a filler, a variation selector, a
// byte-order mark and a tag.
const invisible: List<Char> = "\u{ad}\u{200b}\u{200c}\u{200d}\u{2060}\u{200e}\u{200f}\u{202a}\u{2069}\u{3164}\u{fe0f}\u{feff}\u{e0041}".char_list()

test "what can't be seen in a name doesn't change what it names" (seed: u32) {
  var rng = random.new(seed)
  [first, second, lot, pick] = ["Acme Inc", "Acme Inc", "my lot", "my lot"].map(name => {
    at = rng.below(name.size + 1)
    "{name[..at]}{invisible[rng.below(invisible.size)]}{name[at..]}"
  }) else never

  history =
    read("{heading}2020-01-01,buy,{first},1,1,,,{lot}\n2020-01-02,sell,{second},1,1,,,{pick}")
  expect history.securities == ["Acme Inc"]
  expect history.entries[1].action is :sell(sale) and sale.picks[0].purchase == some(0)
}

// Each row has the ways to write one letter, with any accent as part of it or after it.
const letters: List<List<Text>> = [
  ["i", "I", "ı", "İ", "I\u{307}", "i\u{307}"],
  ["í", "Í", "ı\u{301}", "İ\u{301}"],
  ["î", "Î", "I\u{302}", "ı\u{302}"],
  ["į", "Į", "ı\u{328}", "İ\u{328}"],
  ["e", "E"],
  ["é", "É", "e\u{301}"],
  ["ė", "Ė", "E\u{307}"],
  ["s", "S"],
  ["ş", "Ş", "S\u{327}"],
]

fn spelled(word: [Size], edit rng: random.Rng) -> Text {
  word.map(letter => copy letters[letter][rng.below(letters[letter].size)]).join("")
}

test "wherever two names meet, they're the same just if their letters are" (seed: u32) {
  var rng = random.new(u64(seed) * 10 + u64(each(0..10)))
  word = List.filled_by(1 + rng.below(4), _ => Size(rng.below(letters.size)))
  var other = copy word
  if rng.below(2) == 0 { other[rng.below(other.size)] = rng.below(letters.size) }
  (first, second) = (spelled(word, edit rng), spelled(other, edit rng))
  are_same = word == other

  start = "{full_heading}2020-01-01,buy,{first},1,1,,,{first},,\n2020-01-02"
  expect read("{start},buy,{second},1,1,,,,,").securities
    == if are_same { List.filled(1, first) } else { List.filled(1, first) + [second] }
  expect problems_in("{start},split,{second},,,,2:1,,,").is_empty() == are_same
  expect problems_in("{start},merge,{first},,,,1:1,,{second},").is_empty() != are_same
  expect problems_in("{start},buy,{first},1,1,,,{second},,").is_empty() != are_same

  carried = "merge,{first},,,,1:1,,NOVA,\n2020-01-03,sell,NOVA,1,1,,,{second}/{second},,"
  for rest in ["sell,{first},1,1,,,{second},,", carried] {
    expect read("{start},{rest}").entries.last()?.action is some(:sell(sale))
      and (sale.picks[0].purchase == some(0)) == are_same
  }
}
