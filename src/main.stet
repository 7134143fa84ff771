// which-shares HISTORY
//
// Steps through a client's share dealings under three matching methods.
import cli
import io
import screen_io { ScreenIo }
import system
import terminal
import extra/term_ui as ui
import ./app { App }
import ./files { Paths }
import ./requests
import ./view
import ./years { YearStart }

// Only the paper and the sales are ever written, each after a check that it isn't the history.
claim never uses files except [io.stat, io.read_text, files.save_paper, files.save_sales]

// Replays the purchases, splits, mergers, spin-offs and sales in HISTORY, a CSV file, and shows
// which lots each sale uses up under oldest-first, named-lot and average-cost.
data Options {
  history: cli.File,
  paper: cli.File?,         // where w writes the working paper, if not to working-paper.txt
  sales: cli.File?,         // where s saves the sales, if not to sales.csv
  year_starts: YearStart?,  // the tax year's first day, if it isn't 01-01
}

Options is cli.Cli {
  history as "HISTORY",
  paper as "--paper FILE",
  sales as "--sales FILE",
  year_starts as "--year-starts MM-DD"
}

// How long the program has to finish after a signal such as SIGTERM.
const time_to_stop = 5s

// Takes over the terminal, runs the view until it ends, and then puts the terminal back.
fn run_on_screen(edit app: App, paths: Paths) -> ui.Ending {
  (ending, received) = terminal.full_screen(time_to_stop, screen => with ScreenIo = screen.io() {
    ui.run(edit app, (edit draft, edit provider) => with ui.View = edit provider {
      view.show(edit draft)
      if draft.request.take() is some(request) { requests.serve(edit draft, request, paths) }
    })
  })

  // If a signal stopped the program, it exits by that signal once main has returned.
  if received is some(signal) { Signals.exit_with_signal(signal) }
  ending
}

fn main() -> u8 {
  options = cli.read<Options>("which-shares") catch e { return cli.report(e) }
  paths = Paths {
    history: options.history.path(),
    paper: if options.paper is some(file) { file.path() } else { "working-paper.txt" },
    sales: if options.sales is some(file) { file.path() } else { "sales.csv" },
  }

  case = files.load(paths.history, options.year_starts else YearStart {}) catch e {
    for message in requests.why_not_loaded(e) {
      Log.line("which-shares: {system.unquoted_line(message)}")
    }

    return 1
  }

  var app = App.new(case)
  ending = run_on_screen(edit app, paths) catch e {
    return io.report(1, "which-shares: can't use the terminal: {e}")
  }

  match ending {
    :quit => 0
    :interrupted => 130  // as a shell reports Ctrl-C
  }
}
