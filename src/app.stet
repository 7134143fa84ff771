// The state of the interface, and what the user can do to it.
import ./case_file { CaseFile }
import ./history { Entry }
import ./matching { Method }
import ./replay { Step }

pub type Screen = replay | gains

// The files that are made for one method or all three.
pub type Output = paper | sales

// If the history is out of date, it can be reloaded or saved without closing the message.
pub data Failure { title: Text, messages: List<Text>, is_out_of_date: Bool = false }

pub type Dialog =
  | keys
  | choose_method(Output)
  | find_figure
  | confirm_replace(file_name: Text, chosen: Method?)
  | failed(Failure)

// Work on the disk, which the view leaves for its caller.
pub type Request =
  | reload
  | save_paper(chosen: Method?, may_replace: Bool)
  | save_sales(chosen: Method?)

// What was just done, and anything about it that needs checking.
pub data Notice { text: Text, warning: Text? = none }

// The screen copies its state at every key, so the large parts are shared.
pub type App {
  pub readonly case: Frozen<CaseFile>,
  pub readonly step: Frozen<Step>,
  pub screen: Screen = :replay,
  pub dialog: Dialog? = none,
  pub request: Request? = none,
  pub notice: Notice? = none,
  pub typed_figure: Text = "",
}
  // The step on the screen is one of this replay's, so it's never stale and never past a stop.
  claim @case.run.has_step(@step)

pub fn App.new(take case: CaseFile) -> App {
  App { step: Frozen.of(case.run.step(0)), case: Frozen.of(case) }
}

// Takes a newer reading of the history, and stays as near the same place as it can.
pub fn App.reopen(edit self, take case: CaseFile) {
  @step = Frozen.of(case.run.step(min(@step.position, case.run.last_position())))
  @case = Frozen.of(case)
}

pub fn App.ask(edit self, request: Request) {
  @dialog = none
  @request = request
}

// Moving past either end, or past a stop, goes as far as it can.
pub fn App.move_to(edit self, wanted: Int) {
  position = wanted.clamp(0, @case.run.last_position())
  if position != @step.position { @step = Frozen.of(@case.run.step(position)) }
}

pub fn App.move_by(edit self, entries: Int) { @move_to(@step.position + entries) }

pub fn App.next_sale(edit self) {
  later = @case.run.history.entries[@step.position + 1..]
  if later.find_where(is_sale) is some(offset) { @move_by(offset + 1) }
}

pub fn App.previous_sale(edit self) {
  earlier = @case.run.history.entries[..@step.position]
  if earlier.find_last_where(is_sale) is some(position) { @move_to(position) }
}

fn is_sale(entry: Entry) -> Bool { entry.action is :sell(_) }
