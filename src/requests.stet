// Has files do what the user asked for, and tells the user how it went.
import io
import ./app { App, Dialog, Failure, Notice, Request }
import ./case_file { CaseFile }
import ./files { NotLoaded, NotSaved, Paths, name_of }
import ./matching { Method }
import ./reported
import ./wording

pub fn serve(edit state: App, request: Request, paths: Paths) {
  match request {
    :reload => reload(edit state, paths)
    :save_paper(chosen, may_replace) => {
      figure = reported.read(state.typed_figure)
      try_to_save(edit state, paths.paper, chosen, warning: none, case => {
        files.save_paper(paths, case, chosen, figure, may_replace)
      })
    }
    :save_sales(chosen) => {
      // The paper lists the entries that changed nothing, but the sales file has no place for them.
      warning = wording.idle_summary(state.case.run)
      try_to_save(edit state, paths.sales, chosen, warning, case => {
        files.save_sales(paths, case, chosen)
      })
    }
  }
}

fn reload(edit state: App, paths: Paths) {
  case = files.load(paths.history, state.case.year_start) catch e {
    title = "Not reloaded, so the screen is as it was"
    state.dialog = :failed(Failure { title, messages: why_not_loaded(e) })
    return
  }

  state.reopen(case)
  state.notice = Notice { text: "Reloaded {state.case.name}" }
}

// Each message is one line, in the user's terms.
pub fn why_not_loaded(reason: NotLoaded) -> List<Text> {
  match reason {
    :unreadable(cause) => [cause.unquoted()]
    :bad_lines(bad) => bad.problems.map(problem => "line {problem.line}: {problem.message}")
  }
}

fn try_to_save(
  edit state: App,
  file: Path,
  chosen: Method?,
  warning: Text?,
  save: fn(CaseFile) fails NotSaved | io.Error,
) {
  save(state.case) catch e {
    state.dialog = match e {
      NotSaved(reason) => dialog_for(reason, name_of(file), state.case.name, chosen)
      io.Error(cause) => not_saved([cause.unquoted()])
    }

    return
  }

  state.notice = Notice { text: "Wrote {name_of(file)}", warning }
}

fn dialog_for(reason: NotSaved, file_name: Str, history_name: Str, chosen: Method?) -> Dialog {
  messages: List<Text> = match reason {
    :would_replace => return :confirm_replace(file_name, chosen)
    :history_changed => [
      "The history has changed since it was loaded, so nothing was saved.",
      "Press r to reload it, and then save again.",
    ]
    :history_unreadable(cause) => [
      "{history_name} can't be read, so nothing was saved.",
      cause.unquoted(),
    ]
    :is_the_history => ["{file_name} is the history itself."]
    :stopped(line) => ["The replay stops at line {line}, so nothing was saved."]
  }

  not_saved(messages, is_out_of_date: reason is :history_changed | :history_unreadable(_))
}

fn not_saved(messages: [Text], is_out_of_date: Bool = false) -> Dialog {
  :failed(Failure { title: "Not written", messages, is_out_of_date })
}
