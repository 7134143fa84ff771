// The only module that touches the disk.
import io
import printf
import ./app { App, Dialog, Failure, Notice, Request }
import ./case_file { CaseFile }
import ./matching { Method }
import ./paper
import ./reported
import ./sales
import ./wording
import ./years { YearStart }

pub data Paths { history: Path, paper: Path, sales: Path }

// Each message is one line, in the user's terms.
pub data NotLoaded { messages: List<Text> } where messages.size > 0

pub fn load(path: Path, year_start: YearStart) -> CaseFile {
  (is_from_pipe, text) = (is_pipe(path), io.read_text(path)) catch e {
    fail NotLoaded { messages: ["{e.unquoted()}"] }
  }

  CaseFile.read(name_of(path), text, year_start, is_from_pipe) catch e {
    fail NotLoaded { messages: e.problems.map(problem => "line {problem.line}: {problem.message}") }
  }
}

// A socket or a terminal counts too, since what it gave can't be read twice either.
fn is_pipe(path: Path) -> Bool { io.stat(path)?.kind is some(:pipe | :socket | :char_device) }

// When the history's file was last read, it had the bytes that the case came from.
spec fn is_up_to_date(case: CaseFile, history: Path) -> Bool {
  case.is_from_pipe or (last io.read(history) returned bytes and case.is_read_from(bytes))
}

type OutOfDate = changed | unreadable(io.Error)

// A save calls this before it starts, and again once its figures are worked out, which can be slow.
fn require_up_to_date(case: CaseFile, history: Path) {
  claim if succeeds { is_up_to_date(case, history) }

  if case.is_from_pipe { return }
  bytes = {
    // Reading a pipe that has taken the file's place could wait for ever.
    if is_pipe(history) { fail io.error(history, :not_file) }
    io.read(history)
  } catch e {
    fail OutOfDate.unreadable(e)
  }

  if not case.is_read_from(bytes) { fail OutOfDate.changed }
}

fn name_of(path: Path) -> Text { printf.replace_control_chars(path.display()) }

pub type PaperOutcome = written | would_replace | is_the_history

pub fn write_paper(paths: Paths, state: App, chosen: Method?, may_replace: Bool) -> PaperOutcome {
  // The paper is never written over the history. The one call that can replace a file isn't made
  // without the user's consent, whatever was or wasn't there a moment earlier.
  claim before io.save_with(target, _, _) { io.is_same_file(target, paths.history) returned false }
  claim before io.save_with(_, _, _) { may_replace }

  // It's saved only from what the history's file holds, both before and after it's worked out.
  claim before io.save_with(_, _, _) { is_up_to_date(state.case, paths.history) }
  claim before io.save_new(_, _, _) { is_up_to_date(state.case, paths.history) }
  claim if succeeds {
    after paper.write returned _ { is_up_to_date(state.case, paths.history) }
  }

  // Nothing is saved anywhere else.
  claim before io.save_with(target, _, _) { identical(target, paths.paper) }
  claim before io.save_new(target, _, _) { identical(target, paths.paper) }
  claim never uses files except [files.read, io.save_with, io.save_new]

  require_up_to_date(state.case, paths.history)
  if io.is_same_file(paths.paper, paths.history) { return :is_the_history }
  figure = reported.read(state.typed_figure)
  if may_replace {
    io.save_with(paths.paper, add => {
      paper.write(state.case, chosen, figure, piece => add(piece))
      require_up_to_date(state.case, paths.history)
    })

    return :written
  }

  // Looking first only saves working out a long paper before the question is asked.
  if io.exists(paths.paper) { return :would_replace }
  var text = ""
  paper.write(state.case, chosen, figure, piece => text.add(piece))
  require_up_to_date(state.case, paths.history)
  io.save_new(paths.paper, text) catch io.Error { reason: :exists, .. } { return :would_replace }
  :written
}

pub type SalesOutcome = saved | stopped(line: Size) | is_the_history

pub fn save_sales(paths: Paths, case: CaseFile, chosen: Method?) -> SalesOutcome {
  // Some of the sales never pass for all of them, and they're never saved over the history.
  claim before io.save_with(_, _, _) { case.run.stop is none }
  claim before io.save_with(target, _, _) { io.is_same_file(target, paths.history) returned false }

  // They're saved only from what the history's file holds, both before and after they're written.
  claim before io.save_with(_, _, _) { is_up_to_date(case, paths.history) }
  claim if succeeds {
    after sales.write returned _ { is_up_to_date(case, paths.history) }
  }

  // Nothing is saved anywhere else.
  claim before io.save_with(target, _, _) { identical(target, paths.sales) }
  claim never uses files except [files.read, io.save_with]

  require_up_to_date(case, paths.history)
  if case.run.stop is not none {
    return :stopped(case.run.history.entries[case.run.last_position()].line)
  }

  if io.is_same_file(paths.sales, paths.history) { return :is_the_history }
  io.save_with(paths.sales, add => {
    sales.write(case, chosen, piece => add(piece))
    require_up_to_date(case, paths.history)
  })

  :saved
}

fn not_written(reason: Str) -> Dialog {
  :failed(Failure { title: "Not written", messages: [reason] })
}

fn out_of_date(messages: [Text]) -> Dialog {
  :failed(Failure { title: "Not written", messages, is_out_of_date: true })
}

// Does what the user asked for, and leaves the outcome on the screen.
pub fn serve(edit state: App, request: Request, paths: Paths) {
  carry_out(edit state, request, paths) catch e {
    state.dialog = match e {
      NotLoaded(bad) => :failed(Failure {
        title: "Not reloaded, so the screen is as it was",
        messages: bad.messages,
      })
      io.Error(cause) => not_written("{cause.unquoted()}")
      OutOfDate(:changed) => out_of_date([
        "The history has changed since it was loaded, so nothing was saved.",
        "Press r to reload it, and then save again.",
      ])
      OutOfDate(:unreadable(cause)) =>
        out_of_date(["{state.case.name} can't be read, so nothing was saved.", cause.unquoted()])
    }
  }
}

fn carry_out(edit state: App, request: Request, paths: Paths) {
  match request {
    :reload => state.reopen(load(paths.history, state.case.year_start))
    :write(chosen, may_replace) => {
      name = name_of(paths.paper)
      match write_paper(paths, state, chosen, may_replace) {
        :written => state.notice = Notice { text: "Wrote {name}" }
        :would_replace => state.dialog = :confirm_replace(name, chosen)
        :is_the_history => state.dialog = not_written("{name} is the history itself.")
      }
    }
    :save_sales(chosen) => {
      name = name_of(paths.sales)
      match save_sales(paths, state.case, chosen) {
        :saved => {
          state.notice = Notice {
            text: "Wrote {name}",
            warning: wording.idle_summary(state.case.run),
          }
        }
        :stopped(line) =>
          state.dialog = not_written("The replay stops at line {line}, so nothing was saved.")
        :is_the_history => state.dialog = not_written("{name} is the history itself.")
      }
    }
  }
}
