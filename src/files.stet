// The only module that touches the disk.
import io
import ./history
import ./replay { Replay }

// Each message is one line, in the user's terms.
pub data NotLoaded { messages: List<Text> } where messages.size > 0

pub fn load(path: Path) -> Replay {
  text = io.read_text(path) catch e { fail NotLoaded { messages: ["{e.unquoted()}"] } }
  dealings = history.read(text) catch e {
    fail NotLoaded { messages: e.problems.map(problem => "line {problem.line}: {problem.message}") }
  }

  Replay.new(dealings)
}
