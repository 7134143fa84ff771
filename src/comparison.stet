// The lower half of the screen: one security's lots at one entry, with a column for each method.
import unicode
import extra/term_ui as ui
import extra/tui { Frame, Style }
import ./amounts { Money, Shares, cents_text, money_text, prorate, shares_text, short_shares_text }
import ./book { Lot, lot_from }
import ./history { Entry }
import ./holding { ByMethod, by_method }
import ./matching { Method }
import ./outlay { Item, Outlay }
import ./replay { Replay, Step }
import ./styles

// A lot's row holds the position of its purchase.
type Row = heading(Text) | sold(Size) | carried(Size) | held(Size)

const min_label_width = 13
const carried_label_width = 16  // This has room for a name such as ABCDE/2024-03-31.
const roomy_height = 20
const column_gap = 2
const tallest_lot = 3  // The old count, the new count and the cost may take a row each.
const longest_stride = 3

type Widths { label: Size, cell: Size, cost: Size }

// A row that stays in place above or below the lots. Its cells get no more rows than `height`.
data Band { label: Text, style: Style, cells: Cells, height: Size = 1 }

// What a band has under each method.
type Cells = titles | strips | figures(ByMethod<Figure>)

data Figure { text: Text, style: Style }

pub type Layout { widths: Widths, top: List<Band>, foot: List<Band> }

pub fn Layout.new(run: Replay, step: Step, columns: Size) -> Layout {
  widths = widths_for(columns, run, step)
  top: List<Band> = [
    Band { label: "", style: styles.plain, cells: :titles },
    Band { label: "Shares", style: styles.muted, cells: :strips },
  ]
  Layout { widths, top, foot: foot_bands(run, step, widths) }
}

// With this many rows, there's room for a whole lot between the bands.
pub fn Layout.min_height(self) -> Int {
  @top.sum(band => band.height) + tallest_lot + @foot.sum(band => band.height)
}

pub fn Layout.show(self, run: Replay, step: Step) {
  ui.with_size((_, rows) => {
    for band in @top { band.show(run, step, @widths) }

    // The list starts from the top again at each entry.
    ui.component("{step.position}", () => {
      ui.with_size((_, height) => lot_list(run, step, @widths, height))
    })

    if rows >= roomy_height { ui.separator() }
    for band in @foot { band.show(run, step, @widths) }
  })
}

fn Band.show(self, run: Replay, step: Step, widths: Widths) {
  across(widths, @label, @style, method => {
    ui.column(height: :at_most(@height), () => @cells.show(run, step, method))
  })
}

fn Cells.show(self, run: Replay, step: Step, method: Method) {
  match self {
    :titles => method_title(run.history.entries[step.position], method)
    :strips =>
      ui.canvas(height: :fixed(1), (edit frame) => draw_strip(edit frame, run, step, method))
    :figures(figures) => {
      figure = figures.under(method)
      ui.text(figure.text, style: figure.style, align: :right)
    }
  }
}

// One column is left for the list's scrollbar.
fn widths_for(columns: Size, run: Replay, step: Step) -> Widths {
  // No lot costs more than was paid, unless it was carried in.
  var most = step.after.paid(), has_carried = run.carried.has(step.position)
  for method in Method.all {
    book = step.before.books.under(method)
    most = max(most, book.cost_held())
    has_carried = has_carried
      or book.lots.any(lot => run.history.entries[lot.purchase].security != step.security)
  }

  label = max(if has_carried { carried_label_width } else { min_label_width }, columns / 6)
  cell = max((columns - 1 - label) / Method.all.size - column_gap, 0)
  Widths { label, cell, cost: money_text(most).size }
}

fn across(widths: Widths, label: Str, style: Style, cell: fn(Method)) {
  ui.row(height: :fit, gap: column_gap, () => {
    ui.text(label, style: style, width: :fixed(widths.label))
    for method in Method.all { ui.column(width: :fixed(widths.cell), () => cell(method)) }
  })
}

fn method_title(entry: Entry, method: Method) {
  names_nothing = method == :named_lot and entry.action is :sell(sale) and sale.picks.is_empty()
  title = if names_nothing { "None named: oldest" } else { method.title }
  ui.label(title, style: styles.strong, align: :right)
}

// Draws the holding as a bar with a color for each lot, in which the shares just sold are hatched.
fn draw_strip(edit frame: Frame, run: Replay, step: Step, method: Method) {
  is_sale = not step.draws.under(method).is_empty()
  whole = (if is_sale { step.before } else { step.after }).books.under(method)
  if whole.shares == 0 { return }

  // Each lot has a piece that was sold and a piece that was kept. They're all scaled together, so
  // that rounding can't make the bar longer or shorter than its cell.
  var pieces = List<Int>()
  for lot in whole.lots {
    sold = if step.draw(method, lot.purchase) is some(draw) { draw.lot.shares.units } else { 0 }
    pieces.extend([sold, lot.shares.units - sold])
  }

  widths = prorate(pieces, frame.columns, whole.shares.units)
  var column = 0
  for at, lot in whole.lots {
    (sold, kept) = (widths[2 * at], widths[2 * at + 1])
    style = lot_style(run, step.security, lot.purchase)
    frame.put(column, 0, "░".repeat(sold) + "█".repeat(kept), style)
    column += sold + kept
  }
}

fn rows_of(run: Replay, entry: Entry, step: Step) -> List<Row> {
  var rows = List<Row>()
  sold = step.purchases_sold()
  if not sold.is_empty() { rows.push(:heading("░ Sold")) }
  for purchase in sold { rows.push(:sold(purchase)) }

  if run.carried.has(step.position) and not run.idle_entries.has(step.position) {
    rows.push(:heading("→ Carried"))
    for purchase in step.before.purchases_held() { rows.push(:carried(purchase)) }
  }

  held = step.after.purchases_held()
  rows.push(
    :heading(
      if held.is_empty() {
        "Nothing held"
      } else if entry.action is :sell(_) | :carry(_) {
        "█ Still held"
      } else {
        "█ Held"
      }
    )
  )
  for purchase in held { rows.push(:held(purchase)) }
  rows
}

fn lot_list(run: Replay, step: Step, widths: Widths, height: Size) {
  entry = run.history.entries[step.position]
  rows = rows_of(run, entry, step)

  // A short list moves in small steps, so that each lot is whole at one of them.
  stride = (height - tallest_lot + 1).clamp(1, longest_stride)
  ui.scroll_list(
    "lots",
    rows.size,
    follows_end: entry.action is :buy(_),
    takes_focus: false,
    at => {
      // Only an item gets the wheel ahead of the list, which always takes the longest stride. A
      // handler slows every key, so there's none unless it's needed.
      if stride < longest_stride { scroll_by_wheel(stride) }
      match rows[at] {
        :heading(title) => across(widths, title, styles.muted, _ => {
          ui.label(side_by_side(widths, "shares", "cost"), style: styles.muted, align: :right)
        })
        :sold(purchase) => lot_row(run, step.security, purchase, widths, method => {
          draw = step.draw(method, purchase) else return no_lot()
          lot_cell(widths, draw.lot, none, styles.strong)
        })
        :carried(purchase) => carried_row(run, step.position, purchase, widths)
        :held(purchase) => lot_row(run, step.security, purchase, widths, method => {
          held_cell(entry, step, method, purchase, widths)
        })
      }
    },
  )

  if ui.is_pressed(:char('d')) { ui.scroll_by("lots", stride) }
  if ui.is_pressed(:char('u')) { ui.scroll_by("lots", -stride) }
}

fn scroll_by_wheel(stride: Int) {
  ui.on_event(event => {
    match event {
      :mouse(mouse) if mouse.act == :scroll_down => ui.scroll_by("lots", stride)
      :mouse(mouse) if mouse.act == :scroll_up => ui.scroll_by("lots", -stride)
      else => return false
    }

    true
  })
}

fn lot_row(run: Replay, security: Size, purchase: Size, widths: Widths, cell: fn(Method)) {
  across(widths, run.history.lot_name(security, purchase), lot_style(run, security, purchase), cell)
}

fn lot_style(run: Replay, security: Size, purchase: Size) -> Style {
  styles.of_lot(run.history.lot_numbers[security][purchase])
}

// The lot has the name and the shares that it gets in the other security.
fn carried_row(run: Replay, position: Size, purchase: Size, widths: Widths) {
  :carry(carry) = run.history.entries[position].action else panic("only a carry has these rows")
  lot_row(run, carry.into, purchase, widths, method => {
    lot = lot_from(purchase, run.carried[position].lots.under(method)) else return no_lot()
    lot_cell(widths, lot, none, styles.strong)
  })
}

fn no_lot() { ui.label("-", style: styles.muted, align: :right) }

fn held_cell(entry: Entry, step: Step, method: Method, purchase: Size, widths: Widths) {
  lot = step.after.books.under(method).lot(purchase) else return no_lot()
  before = if entry.action is :split(_) {
    step.before.books.under(method).lot(purchase)
  } else {
    none
  }

  style = if purchase == step.position { styles.strong } else { styles.plain }
  lot_cell(widths, lot, before?.shares, style)
}

// If the exact counts don't fit beside the cost, they're shortened. If that isn't enough, they get
// a row of their own, or a row each. A cost is always shown in full.
fn lot_cell(widths: Widths, lot: Lot, before: Shares?, style: Style) {
  cost = money_text(lot.cost)
  exact = counts(before, lot.shares, shares_text)
  for shares in [copy exact, counts(before, lot.shares, short_shares_text)] {
    both = side_by_side(widths, shares, cost)
    if unicode.display_width(both) <= widths.cell {
      return ui.label(both, style: style, align: :right)
    }
  }

  if before is some(earlier) and unicode.display_width(exact) > widths.cell {
    ui.text("{shares_text(earlier)}→", style: style)
    return lot_cell(widths, lot, none, style)
  }

  ui.text(exact, style: style)
  ui.text(cost, style: style, align: :right)
}

fn counts(before: Shares?, after: Shares, text: fn(Shares) -> Text) -> Text {
  if before is some(earlier) { "{text(earlier)}→{text(after)}" } else { text(after) }
}

fn side_by_side(widths: Widths, shares: Str, cost: Str) -> Text {
  "{shares} {cost.pad_start(widths.cost)}"
}

fn foot_bands(run: Replay, step: Step, widths: Widths) -> List<Band> {
  outlays = by_method(method => Outlay.of(step.after.books.under(method)))
  var bands = List<Band>()
  for item in Item.all {
    // Carried cost is left out while there's none, to keep room for the lots.
    is_zero = Method.all.all(method => outlays.under(method).cents(item) == 0)
    if item.is_carried and is_zero { continue }
    bands.push(figure_band(item.title, styles.plain, widths, method => {
      Figure { text: cents_text(outlays.under(method).cents(item)), style: styles.plain }
    }))
  }

  bands.push(figure_band("Gain so far", styles.strong, widths, method => {
    gain = run.gain_through(step.position, step.security, method)
    Figure { text: money_text(gain), style: Style { ..styles.of_gain(gain), bold: true } }
  }))

  bands
}

// A figure that's wider than its cell wraps.
fn figure_band(label: Str, style: Style, widths: Widths, figure_for: fn(Method) -> Figure) -> Band {
  figures = by_method(figure_for)
  widest = Method.all.map(method => figures.under(method).text.size).max() else never
  Band { label, style, cells: :figures(figures), height: widest.ceil_div(max(widths.cell, 1)) }
}
