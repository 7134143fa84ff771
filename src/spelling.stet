// Tidies the text of a cell, and says which spellings are the same name.
import printf
import unicode

// Makes a cell safe to show on a terminal, and in one row of a table.
pub fn one_line(text: Str) -> Text { printf.replace_control_chars(unicode.words(text).join(" ")) }

// Pasted text can have characters that can't be seen, which would make two names of one.
fn visible_part(text: Str) -> Text {
  var visible = ""
  for char in text.chars {
    if not unicode.is_default_ignorable(char) { visible.push_char(char) }
  }

  visible
}

pub fn name_in(text: Str) -> Text { one_line(visible_part(text)) }

const dot_above = '\u{307}'

// Two names are the same if their keys are. Case is ignored, and i, I, ı and İ are one letter,
// since Turkish pairs them differently and a file can't say what language it's in.
pub fn name_key(name: Str) -> Text {
  var key = "", is_on_i = false

  // In this form, İ is an i that has a dot among the accents after it.
  for char in unicode.nfd(unicode.name_key(name)).chars {
    if unicode.category(char) != :nonspacing_mark { is_on_i = char is 'i' | 'ı' }
    if is_on_i and char == dot_above { continue }
    key.push_char(if char == 'ı' { 'i' } else { char })
  }

  key
}
