// The words under the list: the selected entry's description, its note and any alarm.
import extra/term_ui as ui
import extra/tui
import ./replay { Replay }
import ./styles
import ./wording

const max_note_rows = 2

// `indent` is left blank on each side, and `rule` is how many columns a line's rule needs.
table Look    | style: tui.Style | indent: Size | rule: Size {
  description | styles.plain     | 0            | 3
  note        | styles.muted     | 2            | 0
  alarm       | styles.alarm     | 0            | 0
}

// Each line is drawn on one row. If there are more of them than `rows`, an ellipsis says so.
data Block { look: Look, lines: List<Text>, rows: Size }

fn Block.new(look: Look, text: Str, columns: Int, max_rows: Int = Int.max_value()) -> Block {
  lines = wrapped(text, columns - 2 * look.indent - look.rule)
  Block { look, rows: min(lines.size, max_rows), lines }
}

pub type Heading { blocks: List<Block> }

pub fn Heading.new(run: Replay, position: Size, columns: Size) -> Heading {
  entry = run.history.entries[position]
  alarm = if run.idle_entries.get(position) is some(held) {
    wording.idle(entry, held)
  } else if run.refusal_at(position) is some(refusal) {
    "The replay stops here. {wording.reason(entry, refusal)}"
  } else {
    ""
  }

  blocks: List<Block> = [
    Block(:description, wording.description(run.history, entry), columns),
    Block(:note, entry.note, columns, max_note_rows),
    Block(:alarm, alarm, columns),
  ]
  Heading { blocks }
}

pub fn Heading.height(self) -> Int { @blocks.sum(block => block.rows) }

// If it needs more rows than there's room for, the description is cut before the alarm is.
pub fn Heading.show(self, room: Size) {
  excess = max(@height() - room, 0)
  ui.column(height: :at_most(room), () => {
    for block in @blocks {
      block.show(if block.look == :description { max(block.rows - excess, 1) } else { block.rows })
    }
  })
}

fn Block.show(self, rows: Size) {
  ui.column(height: :at_most(rows), padding: (@look.indent, 0), style: @look.style, () => {
    for line in @lines {
      if @look == :description { ruled_line(line) } else { ui.label(line) }
    }
  })
}

// Sets the text into a line across the screen.
fn ruled_line(text: Str) {
  ui.canvas(height: :fixed(1), (edit frame) => {
    frame.put(0, 0, "─".repeat(frame.columns), styles.muted)
    frame.put(1, 0, " {text} ", styles.strong)
  })
}

fn wrapped(text: Str, columns: Int) -> List<Text> {
  if text.is_empty() { return [] }
  tui.wrap([tui.Run { text, style: styles.plain }], max(columns, 1))
    .map(line => Text(line.map(piece => copy piece.text).join("").trim()))
}
