import system { FakeDisk }
import tasks
import ./samples { acme, heading }

with Fs, Disk, FileInfo, FileControl = FakeDisk.new()

fn write_for(client: Str) -> PaperOutcome {
  state = App.new(CaseFile.read(client, heading + acme, YearStart {}))
  write_paper(Paths { history: "client.csv", paper: "paper.txt" }, state, none, may_replace: false)
}

test "of two runs that write at once, one asks before it replaces the other's paper" {
  (first, second) = tasks.all(() => write_for("Ames"), () => write_for("Bell"))
  expect (first, second) is (:written, :would_replace) | (:would_replace, :written)
  expect Fs.files["paper.txt"].contains(if first == :written { "Ames" } else { "Bell" })
}
