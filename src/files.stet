// The only module that touches the disk.
import io
import printf
import ./amounts { Money }
import ./case_file { CaseFile }
import ./matching { Method }
import ./paper
import ./reading { Unreadable }
import ./sales
import ./years { YearStart }

pub data Paths { history: Path, paper: Path, sales: Path }

pub type NotLoaded = unreadable(io.Error) | bad_lines(Unreadable)

// Why a save was refused. If the disk itself fails, that's an io.Error.
pub type NotSaved =
  | history_changed
  | history_unreadable(io.Error)
  | is_the_history
  | would_replace
  | stopped(line: Size)

pub fn load(path: Path, year_start: YearStart) -> CaseFile {
  (is_from_pipe, text) = (is_pipe(path), io.read_text(path)) catch e {
    fail NotLoaded.unreadable(e)
  }

  CaseFile.read(name_of(path), text, year_start, is_from_pipe) catch e {
    fail NotLoaded.bad_lines(e)
  }
}

// A socket or a terminal counts too, since what it gave can't be read twice either.
fn is_pipe(path: Path) -> Bool { io.stat(path)?.kind is some(:pipe | :socket | :char_device) }

// When the history's file was last read, it had the bytes that the case came from.
spec fn is_up_to_date(case: CaseFile, history: Path) -> Bool {
  case.is_from_pipe or (last io.read(history) returned bytes and case.is_read_from(bytes))
}

// A save calls this before it starts, and again once its figures are worked out, which can be slow.
fn require_up_to_date(case: CaseFile, history: Path) {
  claim if succeeds { is_up_to_date(case, history) }

  if case.is_from_pipe { return }
  bytes = {
    // Reading a pipe that has taken the file's place could wait for ever.
    if is_pipe(history) { fail io.error(history, :not_file) }
    io.read(history)
  } catch e {
    fail NotSaved.history_unreadable(e)
  }

  if not case.is_read_from(bytes) { fail NotSaved.history_changed }
}

pub fn name_of(path: Path) -> Text { printf.replace_control_chars(path.display()) }

pub fn save_paper(
  paths: Paths,
  case: CaseFile,
  chosen: Method?,
  figure: Money?,
  may_replace: Bool,
) {
  // The paper is never written over the history. The one call that can replace a file isn't made
  // without the user's consent, whatever was or wasn't there a moment earlier.
  claim before io.save_with(target, _, _) { io.is_same_file(target, paths.history) returned false }
  claim before io.save_with(_, _, _) { may_replace }

  // It's saved only from what the history's file holds, both before and after it's worked out.
  claim before io.save_with(_, _, _) { is_up_to_date(case, paths.history) }
  claim before io.save_new(_, _, _) { is_up_to_date(case, paths.history) }
  claim if succeeds {
    after paper.write returned _ { is_up_to_date(case, paths.history) }
  }

  // Nothing is saved anywhere else.
  claim before io.save_with(target, _, _) { identical(target, paths.paper) }
  claim before io.save_new(target, _, _) { identical(target, paths.paper) }
  claim never uses files except [files.read, io.save_with, io.save_new]

  require_up_to_date(case, paths.history)
  if io.is_same_file(paths.paper, paths.history) { fail NotSaved.is_the_history }
  if may_replace {
    io.save_with(paths.paper, add => {
      paper.write(case, chosen, figure, piece => add(piece))
      require_up_to_date(case, paths.history)
    })

    return
  }

  // Looking first only saves working out a long paper before the question is asked.
  if io.exists(paths.paper) { fail NotSaved.would_replace }
  var text = ""
  paper.write(case, chosen, figure, piece => text.add(piece))
  require_up_to_date(case, paths.history)
  io.save_new(paths.paper, text) catch io.Error { reason: :exists, .. } {
    fail NotSaved.would_replace
  }
}

pub fn save_sales(paths: Paths, case: CaseFile, chosen: Method?) {
  // Some of the sales never pass for all of them, and they're never saved over the history.
  claim before io.save_with(_, _, _) { case.run.stop is none }
  claim before io.save_with(target, _, _) { io.is_same_file(target, paths.history) returned false }

  // They're saved only from what the history's file holds, both before and after they're written.
  claim before io.save_with(_, _, _) { is_up_to_date(case, paths.history) }
  claim if succeeds {
    after sales.write returned _ { is_up_to_date(case, paths.history) }
  }

  // Nothing is saved anywhere else.
  claim before io.save_with(target, _, _) { identical(target, paths.sales) }
  claim never uses files except [files.read, io.save_with]

  require_up_to_date(case, paths.history)
  if case.run.stop is not none {
    fail NotSaved.stopped(case.run.history.entries[case.run.last_position()].line)
  }

  if io.is_same_file(paths.sales, paths.history) { fail NotSaved.is_the_history }
  io.save_with(paths.sales, add => {
    sales.write(case, chosen, piece => add(piece))
    require_up_to_date(case, paths.history)
  })
}
