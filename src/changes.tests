import unicode
import ./sample_files { Company, Day, Written, file_of, is_repeat, is_stray, with_purchases }
import ./samples { full_heading, heading, problems_in, the_purchases }

test "a split is repeated by an equal ratio with other decimal places" {
  splits = "2020-01-02,split,A,,,,3 for 2,\n2020-01-02,split,A,,,,1.50 for 1,"
  expect problems_in("{heading}2020-01-01,buy,A,1,1,,,\n{splits}")
    == "4: this repeats the split on line 3"
}

test "in a newest-first file, it's still the lower of two equal splits that's listed" {
  splits = "2020-01-02,split,A,,,,2:1,\n".repeat(3)
  expect problems_in("{heading}{splits}2020-01-01,buy,A,1,1,,,")
    == "3: this repeats the split on line 2\n4: this repeats the split on line 2"
}

test "the largest ratios are compared exactly" {
  most = Int.max_value()
  splits = [(most, most - 1), (most - 1, most - 2), (most, most), (1, 1)].map(((new, former)) => {
    "2020-01-02,split,A,,,,{new} for {former},\n"
  })

  expect problems_in("{heading}2020-01-01,buy,A,1,1,,,\n{splits.join("")}")
    == "6: this repeats the split on line 5"
}

test "a split isn't blamed for a mistake in its purchase" {
  purchase = each(
    "soon,Buy,acme,1,1,,,",
    "2020-01-01,buy,ACME\u{200b},1,1,000.00,,,",
    `2020-01-01,buy,ACME,1,1,,,"x`,
    "2020-01-01,sell,B,1,1,,,\"\n2020-01-01,buy,ACME,1,1,,,\"",
  )
  problems = problems_in("{heading}{purchase}\n2020-01-02,split,ACME,,,,2:1,")
  expect problems.starts_with("2: ") and problems.lines().size == 1
}

test "a bad line that isn't its purchase doesn't hide a stray split" {
  other = each("soon,buy,ACME,1,1,,,", "2020-01-01,buy,ACME,1,1,000.00,,,", "soon,sell,ACNE,1,1,,,")
  expect problems_in("{heading}{other}\n2020-01-02,split,ACNE,,,,2:1,").lines()[1..]
    == [`3: this splits "ACNE", which no line buys`]
}

test "a merge or a spin-off of a security that's never bought is refused" {
  start = "{the_purchases}2021-06-01"
  expect problems_in("{start},merge,ACNE,,,,1:1,,NOVA,")
    == `4: this merges "ACNE", which no line buys`
  expect problems_in("{start},spinoff,ACNE,,,,1:1,,BOLT,20")
    == `4: this spins off from "ACNE", which no line buys`
}

const changes_of_nova = """
  2021-07-01,split,nova,,,,2:1,,,
  2021-08-01,spinoff,nova,,,,1:1,,BOLT,5
  2021-09-01,merge,nova,,,,1:1,,BOLT,
  """

test "a security under `into` counts as bought" {
  row = each("2021-06-01,merge,ACME,,,,1:1,,NOVA,", "2030-06-01,spinoff,ACME,,,,1:1,,NOVA,5")
  expect problems_in("{the_purchases}{row}\n{changes_of_nova}") == ""
}

test "a security's changes aren't blamed for a mistake in the line that has it under `into`" {
  row = each("2021-06-01,Merge,ACME,,,,1:1,,NOVA,5", "soon,spinoff,ACME,,,,1:1,,NOVA,5")
  problems = problems_in("{the_purchases}{row}\n{changes_of_nova}")
  expect problems.starts_with("4: ") and problems.lines().size == 1
}

type Few = Int where 1 <= it <= 2

test "a merge or a spin-off is listed just when an earlier line has it, whatever its figures" (
  drawn: [(Bool, Few, Few, Few, u8)],
) {
  var text = "{full_heading}2020-01-01,buy,S1,1,1,,,,,\n2020-01-01,buy,S2,1,1,,,,,\n"
  var first_lines = Map<Text, Int>(), expected = List<Text>()
  for at, (is_merge, day, from, into, figure) in drawn {
    (action, percent) = if is_merge { ("merge", "") } else { ("spinoff", "{figure % 100}") }
    text.add("2021-06-0{day},{action},S{from},,,,1:{Int(figure) + 1},,T{into},{percent}\n")
    first = first_lines.get_or_insert("{action} {day} {from} {into}", at + 4)
    noun = if is_merge { "merge" } else { "spin-off" }
    if first < at + 4 {
      expected.push("{at + 4}: this repeats the {noun} on line {first}")
    }
  }

  expect problems_in(text) == expected.join("\n")
}

test "a split is listed just when no line buys its security" (drawn: [Written], seed: u32) {
  // In a long file, every company is bought.
  rows = drawn.first_items(8)
  if rows.is_empty() { return }
  (text, lines) = file_of(rows.map(row => (row, none)), seed)
  var expected = List<Text>()
  for number, row in rows {
    name = ["ACME", "BOLT, INC.", "ÜNÏ"][row.company]
    if is_stray(row, rows) {
      expected.push("{lines[number]}: this splits \"{name}\", which no line buys")
    } else if rows[..number].find_where(other => is_repeat(row, other)) is some(first) {
      expected.push("{lines[number]}: this repeats the split on line {lines[first]}")
    }
  }

  expect unicode.upper(problems_in(text)) == unicode.upper(expected.join("\n"))
}

type Small = Int where 1 <= it <= 4

// The figures are small, so that ratios are often equal.
test "a split is listed just when an earlier line has it too" (
  splits: [(Day, Company, Small, Small)],
  seed: u32,
) {
  rows = with_purchases(splits.map(((day, company, count, cents)) => {
    Written { kind: :split, day, company, count, cents, fee: 1 }
  }))

  if rows.is_empty() { return }
  (text, lines) = file_of(rows.map(row => (row, none)), seed)
  var expected = List<Text>()
  for number, row in rows {
    if rows[..number].find_where(other => is_repeat(row, other)) is some(first) {
      expected.push("{lines[number]}: this repeats the split on line {lines[first]}")
    }
  }

  expect problems_in(text) == expected.join("\n")
}
