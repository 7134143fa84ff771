// The screen that lists the gains for each tax year.
import extra/term_ui as ui
import extra/tui { Style }
import ./amounts { money_text }
import ./case_file { CaseFile }
import ./matching { Method }
import ./styles
import ./years { Total }

const figure_width = 16

pub fn show(case: CaseFile) {
  if case.run.stop is not none {
    ui.text(
      "Incomplete: these leave out the entry that stopped the replay, and all after it.",
      style: styles.alarm,
    )
  }

  across("Tax year", "Security", styles.strong, method => {
    ui.label(method.title, style: styles.strong, align: :right)
  })

  ui.separator()
  ui.scroll_list("years", case.totals.size, at => total_row(case, case.totals[at]))
}

fn total_row(case: CaseFile, total: Total) {
  bold = total.security is none
  across(total.period(case.year_start), total.subject(case.run), Style { bold }, method => {
    gain = total.gains.under(method)
    ui.text(money_text(gain), style: Style { ..styles.of_gain(gain), bold }, align: :right)
  })

  if bold { ui.label("") }
}

fn across(period: Str, subject: Str, style: Style, cell: fn(Method)) {
  ui.row(height: :fit, gap: 1, () => {
    ui.label(period, style: style, width: :fixed(9))
    ui.text(subject, style: style, width: :fixed(18))
    for method in Method.all { ui.column(width: :fixed(figure_width), () => cell(method)) }
  })
}
