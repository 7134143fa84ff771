// Everything that's worked out from one history file.
import ./history
import ./replay { Replay }
import ./years { Total, YearStart }

pub data CaseFile { name: Text, year_start: YearStart, run: Replay, totals: List<Total> }

pub fn CaseFile.read(name: Str, text: Str, year_start: YearStart) -> CaseFile {
  run = Replay.new(history.read(text))
  CaseFile { name, year_start, totals: years.totals(run, year_start), run }
}
