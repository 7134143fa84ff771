import tasks
import ./samples { acme, case_of, disk_with_history }

with Fs, Disk, FileInfo, FileControl = disk_with_history()

fn client_paths() -> Paths {
  Paths { history: "client.csv", paper: "paper.txt", sales: "sales.csv" }
}

fn write_for(client: Str) -> PaperOutcome {
  state = App.new(CaseFile.read(client, acme, YearStart {}))
  write_paper(client_paths(), state, none, may_replace: false)
}

test "of two runs that write at once, one asks before it replaces the other's paper" {
  (first, second) = tasks.all(() => write_for("Ames"), () => write_for("Bell"))
  expect (first, second) is (:written, :would_replace) | (:would_replace, :written)
  expect Fs.files["paper.txt"].contains(if first == :written { "Ames" } else { "Bell" })
}

fn save_for(method: Method) -> SalesOutcome { save_sales(client_paths(), case_of(acme), method) }

test "of two runs that save the sales at once, one's file is left whole" {
  alone = [Method.oldest_first, Method.average_cost].map(method => {
    _ = save_for(method)
    replace(edit Fs.files["sales.csv"], [])
  })

  expect tasks.all(() => save_for(:oldest_first), () => save_for(:average_cost)) == (:saved, :saved)
  expect alone.has(Fs.files["sales.csv"])
}
