import tasks
import ./samples { acme, case_of, disk_with_history }

with Fs, Disk, FileInfo, FileControl = disk_with_history()

fn client_paths() -> Paths {
  Paths { history: "client.csv", paper: "paper.txt", sales: "sales.csv" }
}

// Returns false if the user would have to be asked first.
fn saves_paper_for(client: Str) -> Bool {
  case = CaseFile.read(client, acme, YearStart {})
  save_paper(client_paths(), case, none, none, may_replace: false) catch :would_replace {
    return false
  }

  true
}

test "of two runs that write at once, one asks before it replaces the other's paper" {
  (first, second) = tasks.all(() => saves_paper_for("Ames"), () => saves_paper_for("Bell"))
  expect first != second
  expect Fs.files["paper.txt"].contains(if first { "Ames" } else { "Bell" })
}

fn save_for(method: Method) { save_sales(client_paths(), case_of(acme), method) }

test "of two runs that save the sales at once, one's file is left whole" {
  alone = [Method.oldest_first, Method.average_cost].map(method => {
    save_for(method)
    replace(edit Fs.files["sales.csv"], [])
  })

  _ = tasks.all(() => save_for(:oldest_first), () => save_for(:average_cost))
  expect alone.has(Fs.files["sales.csv"])
}
