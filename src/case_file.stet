// Everything that's worked out from one history file.
import codec
import sha256
import ./reading
import ./replay { Replay }
import ./years { Total, YearStart }

pub type CaseFile {
  pub readonly name: Text,
  pub readonly checksum: Text,  // This ties a working paper to the file that it came from.
  pub readonly is_from_pipe: Bool,
  pub readonly year_start: YearStart,
  pub readonly run: Replay,
  pub readonly totals: List<Total>,
}
  claim years.are_totals_of(@totals, @run, @year_start)

pub fn CaseFile.read(
  name: Str,
  text: Str,
  year_start: YearStart,
  is_from_pipe: Bool = false,
) -> CaseFile {
  run = Replay.new(reading.read(text))
  checksum = checksum_of(text)
  CaseFile { name, checksum, year_start, totals: years.totals(run, year_start), run, is_from_pipe }
}

pub fn CaseFile.is_read_from(self, bytes: [u8]) -> Bool { checksum_of(bytes) == @checksum }

fn checksum_of(bytes: [u8]) -> Text { codec.hex(sha256.sha256(bytes)) }
