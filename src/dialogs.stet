// The questions and messages that appear over the screen.
import extra/term_ui as ui
import ./app { App, Dialog, Request }
import ./matching { Method }
import ./reported { Finding }
import ./styles

const width: ui.Length = :percent(96)

const method_width = 13
const count_width = "999,999,999.999999".size
const column_gap = 2

const key_list = """
  → ↓ Space    the next entry
  ← ↑          the entry before
  n p          the next sale, or the one before
  Home End     the first entry, or the last that can be reached
  PgUp PgDn    a page of entries
  d u          scroll the lots down or up
  g            the gains by tax year, and back
  f            find where a reported gain came from
  w            write the working paper
  s            save the sales for a spreadsheet
  r            reload the history after editing it
  q            quit
  """

pub fn show(edit state: App, dialog: Dialog) {
  match dialog {
    :keys => framed(edit state, "Keys", (edit _) => for line in key_list.lines() { ui.label(line) })
    :choose_method(:paper) => framed(edit state, "Write the working paper", (edit current) => {
      ui.text("Which method should it trace? It compares the gains of all three either way.")
      choose_method(edit current, chosen => :save_paper(chosen, false))
    })
    :choose_method(:sales) => framed(edit state, "Save the sales", (edit current) => {
      ui.text("Which method's lots should it list? Any earlier file is replaced.")
      choose_method(edit current, chosen => :save_sales(chosen))
    })
    :find_figure => framed(edit state, "Where did a reported gain come from?", (edit current) => {
      find_figure(edit current)
    })
    :confirm_replace(name, chosen) => framed(edit state, "Replace the file?", (edit current) => {
      ui.text("{name} is already there.")
      if ui.is_pressed(:char('y'), help: "replace it") { current.ask(:save_paper(chosen, true)) }
    })
    :failed(failure) => framed(edit state, failure.title, (edit current) => {
      for message in failure.messages { ui.text(message, style: styles.alarm) }
      if failure.is_out_of_date { file_keys(edit current, reload_help: "reload") }
    })
  }
}

// The keys that save and reload. A key is listed only if it's given some help.
pub fn file_keys(
  edit state: App,
  paper_help: Str = "",
  sales_help: Str = "",
  reload_help: Str = "",
) {
  if ui.is_pressed(:char('w'), help: paper_help) { state.dialog = :choose_method(:paper) }
  if ui.is_pressed(:char('s'), help: sales_help) { state.dialog = :choose_method(:sales) }
  if ui.is_pressed(:char('r'), help: reload_help) { state.ask(:reload) }
}

fn framed(edit state: App, title: Str, content: fn(edit App)) {
  ui.dialog(title, title, width: width, () => {
    content(edit state)
    if ui.is_pressed(:escape, help: "close") { state.dialog = none }
    ui.label("")
    ui.key_help()
  })
}

// No answer is the default, since the choice of a method is the accountant's.
fn choose_method(edit state: App, request_for: fn(Method?) -> Request) {
  ui.label("")
  for at, key in "123".char_list() {
    ui.label("  {key}  {Method.all[at].title}")
    if ui.is_pressed(:char(key)) { state.ask(request_for(Method.all[at])) }
  }

  ui.label("  a  All three, with none chosen")
  if ui.is_pressed(:char('a')) { state.ask(request_for(none)) }
}

fn find_figure(edit state: App) {
  if ui.text_input("figure", edit state.typed_figure, placeholder: "The gain that was reported") {
    state.dialog = none
  }

  ui.label("")
  figure = reported.read(state.typed_figure) else return ui.text(
    "Type a figure such as 2,360.70, or -615.44 for a loss.",
    style: styles.muted,
  )
  found = reported.findings(state.case, figure)
  ui.text(found.verdict)
  ui.label("")
  findings_table(found.rows)
  ui.label("")
  ui.text("A figure that's left here goes in the working paper.", style: styles.muted)
}

// The figures get all the room that they need, and the words wrap in what's left. If that could
// break a share count, the words go above the figures.
fn findings_table(rows: [Finding]) {
  gain_width = rows.map(row => row.gain.size).max() else never
  off_by_width = rows.map(row => row.off_by.size).max() else never
  taken = [method_width, gain_width, off_by_width].sum(size => column_gap + size)

  // This only measures, since a table inside it would be cut off and not scroll.
  var is_narrow = false
  ui.with_size(height: :fixed(0), (columns, _) => is_narrow = columns - taken < count_width)

  for row in rows {
    if is_narrow { ui.text(row.sales) }
    ui.row(height: :fit, gap: column_gap, () => {
      ui.text(if is_narrow { "" } else { row.sales }, width: :fill)
      ui.text(row.methods, width: :fixed(method_width))
      ui.label(row.gain, align: :right, width: :fixed(gain_width))
      ui.label(row.off_by, align: :right, width: :fixed(off_by_width))
    })
  }
}
