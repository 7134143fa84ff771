fn described(text: Str) -> List<Text> {
  split(text).map(record => {
    "{record.line}: {if record.damage is some(kind) { kind.name } else { record.cells.join("|") }}"
  })
}

test "each row has its own cells, and the line that it starts on" {
  expect described("\u{feff}a,b\r\n\r\n\"two\nlines\",c,d\n , \ne")
    == ["1: a|b", "3: two\nlines|c|d", "6: e"]
}

test "a row that isn't valid CSV hides none of those after it" {
  expect described("a,5\" disk\n\"b\"c,d\ne\rf\n\"never closed,g\nh,i\n\"nor this\nj") == [
    "1: bare_quote",
    "2: text_after_quote",
    "3: bare_cr",
    "4: text_after_quote",
    "5: h|i",
    "6: unclosed_quote",
    "7: j",
  ]
}

test "a long cell isn't damage" {
  note = "a line of a note\n".repeat(70_000)
  expect split("\"{note}\"") == [Record { line: 1, cells: [note] }]
}

type Piece = letter | comma | quote | space | line_end | windows_line_end

test "it gives what a strict reader does, and reports damage where that fails" (pieces: [Piece]) {
  text = pieces.map(piece => ["a", ",", "\"", " ", "\n", "\r\n"][Int(piece)]).join("")
  records = split(text)
  rows = csv.rows(text.replace("\r\n", "\n"), ',') catch _ {
    expect records.any(record => record.damage is not none)
    return
  }

  expect records.map(record => copy record.cells)
    == rows.filter(row => row.any(cell => not cell.is_blank()))
}
