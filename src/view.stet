// What the screen shows, and what each key does.
import extra/term_ui as ui
import extra/tui
import ./amounts { Money, money_text }
import ./app { App }
import ./comparison
import ./dialogs
import ./gains_view
import ./entry_heading { Heading }
import ./matching { Method }
import ./replay { Replay }
import ./styles
import ./wording

const min_gain_width = 12
const max_short_rows = 2

// This runs again after every key, so it changes the state only inside a handler.
pub fn show(edit state: App) {
  ui.with_size((_, rows) => page(edit state, rows))
  if state.dialog is some(dialog) { dialogs.show(edit state, dialog) }
}

fn page(edit state: App, screen_rows: Size) {
  title_line(state)

  // This has a row of its own, since the title line is cut to fit.
  if state.case.run.history.is_newest_first {
    ui.text("The file was taken as newest first, so each day is replayed from the bottom up.")
  }

  match state.screen {
    :replay => replay_screen(edit state, screen_rows)
    :gains => gains_screen(edit state)
  }

  if ui.is_pressed(:char('f'), help: "find figure") { state.dialog = :find_figure }
  dialogs.file_keys(edit state, paper_help: "paper", sales_help: "CSV")
  if ui.is_pressed(:char('?'), help: "keys") { state.dialog = :keys }
  if ui.is_pressed(:char('q'), help: "quit") { ui.quit() }
  status_line(edit state)
}

fn status_line(edit state: App) {
  if state.dialog is not none { return ui.label("") }
  notice = state.notice else return ui.key_help()
  ui.label(notice.text, style: styles.strong)

  // This has a row of its own, since the notice is cut to fit.
  if notice.warning is some(warning) { ui.label(warning, style: styles.alarm) }

  // It waits for a key, since a timer would count the time that a slow save took.
  ui.intercept_keys(_ => {
    state.notice = none
    false
  })
}

// The list has a quarter of the screen. If that would crowd out the lots, it gives up rows, and
// then so does the heading.
fn replay_screen(edit state: App, screen_rows: Size) {
  ui.with_size((columns, rows) => {
    lower_half = comparison.Layout.new(state.case.run, state.step, columns)
    room = max(rows - lower_half.min_height(), 0)
    heading = Heading.new(state.case.run, state.step.position, columns)
    history_list(edit state, (room - heading.height()).clamp(0, screen_rows / 4))
    heading.show(room)
    lower_half.show(state.case.run, state.step)
  })

  stepping_keys(edit state)
  if ui.is_pressed(:char('g'), help: "gains") { state.screen = :gains }
}

fn gains_screen(edit state: App) {
  gains_view.show(state.case)
  if ui.is_pressed(:char('g'), help: "replay") or ui.is_pressed(:escape) { state.screen = :replay }
}

fn title_line(state: App) {
  entries = state.case.run.history.entries
  ui.row(gap: 2, () => {
    ui.label("Which Shares Were Sold", style: styles.strong)
    ui.label(state.case.name, style: styles.muted, width: :fill)
    if state.case.run.history.was_reordered { ui.label("sorted by date", style: styles.muted) }
    if state.case.run.stop is not none {
      ui.label("stops at line {entries[state.case.run.last_position()].line}", style: styles.alarm)
    }

    ui.label("entry {state.step.position + 1} of {entries.size}")
  })
}

fn history_list(edit state: App, rows: Size) {
  run = state.case.run
  var columns: List<ui.TableColumn> = [
    ui.TableColumn { title: "Date", width: :fixed(10) },
    ui.TableColumn { title: "Entry, and its gain under" },
  ]
  for method in Method.all {
    width: ui.Length = :fixed(gain_width(run, method))
    columns.push(ui.TableColumn { title: method.title, width, align: :right })
  }

  selected = ui.table_list(
    "history",
    columns,
    run.history.entries.size,
    state.step.position,
    height: :fixed(rows),
    (position, column) => history_cell(run, position, column),
  )
  state.move_to(selected)
}

// A column is wide enough for its largest gain, so that no figure is cut short.
fn gain_width(run: Replay, method: Method) -> Size {
  var largest: Money = 0
  for gain in run.gains { largest = max(largest, gain.under(method).abs()) }
  max(min_gain_width, money_text(-largest).size)
}

fn history_cell(run: Replay, position: Size, column: Size) {
  entry = run.history.entries[position]
  is_refused = run.refusal_at(position) is not none
  style = if is_refused {
    styles.alarm
  } else if position > run.last_position() {
    styles.muted
  } else {
    styles.plain
  }

  match column {
    0 => ui.label("{entry.date}", style: style)
    // One column is left for an ellipsis, which would otherwise cover a count's last digit.
    1 => ui.with_size(height: :fit, (columns, _) => {
      short_text(wording.summary(run.history, entry, room: columns - 1), style)
    })
    _ if position >= run.gains.size =>
      ui.label(if is_refused { "stopped" } else { "not replayed" }, style: style, align: :right)
    _ if entry.action is :sell(_) => {
      gain = run.gains[position].under(Method.all[column - 2])
      ui.label(money_text(gain), style: styles.of_gain(gain), align: :right)
    }
    else => ui.label("")
  }
}

// Text that's too long ends in an ellipsis, so that it can't crowd out the figures.
fn short_text(text: Str, style: tui.Style) {
  ui.column(height: :at_most(max_short_rows), () => ui.text(text, style: style))
}

fn stepping_keys(edit state: App) {
  if ui.is_pressed(:right, help: "step") or ui.is_pressed(:char(' ')) { state.move_by(1) }
  if ui.is_pressed(:left) { state.move_by(-1) }
  if ui.is_pressed(:char('n'), help: "next sale") { state.next_sale() }
  if ui.is_pressed(:char('p')) { state.previous_sale() }
}
