// Everything that's worked out from one history file.
import codec
import sha256
import ./history
import ./replay { Replay }
import ./years { Total, YearStart }

pub data CaseFile {
  name: Text,
  checksum: Text,  // This ties a working paper to the file that it came from.
  year_start: YearStart,
  run: Replay,
  totals: List<Total>,
}

pub fn CaseFile.read(name: Str, text: Str, year_start: YearStart) -> CaseFile {
  run = Replay.new(history.read(text))
  checksum = codec.hex(sha256.sha256(text))
  CaseFile { name, checksum, year_start, totals: years.totals(run, year_start), run }
}
