// The only module that touches the disk.
import io
import printf
import ./case_file { CaseFile }
import ./years { YearStart }

// Each message is one line, in the user's terms.
pub data NotLoaded { messages: List<Text> } where messages.size > 0

pub fn load(path: Path, year_start: YearStart) -> CaseFile {
  text = io.read_text(path) catch e { fail NotLoaded { messages: ["{e.unquoted()}"] } }
  CaseFile.read(name_of(path), text, year_start) catch e {
    fail NotLoaded { messages: e.problems.map(problem => "line {problem.line}: {problem.message}") }
  }
}

fn name_of(path: Path) -> Text { printf.replace_control_chars(path.display()) }
