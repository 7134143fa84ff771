// These tests run the real main on a fake terminal. Time is simulated, so waiting takes no time.
import file_details
import sim { Sim }
import sockets { FakeSignals }
import system { FakeEnv, FakeLog, FakeStdin, FakeStdout }
import tasks
import unix { FakeTerminal }
import extra/tui
import ./model { Plan, model_of }
import ./printed { passages_in, squeezed }
import ./samples {
  acme, disk_with_history, full_heading, heading, oversale, sale_of_both, the_purchase,
  the_purchases, the_sale,
}

with Env = FakeEnv { vars: Map(), arguments: ["client.csv"] },
  Fs, Disk, FileInfo, FileControl = disk_with_history(),
  Log = FakeLog.new(),
  Signals = FakeSignals.new(),
  Stdin = FakeStdin { input: [], stays_open: true },
  Stdout, Console = FakeStdout.new(),
  Terminal = FakeTerminal.new()

// Plays the output on an emulator, up to where the program leaves the full screen.
fn last_screen() -> Text {
  var screen = tui.Pane.new(80, 24, 0)
  _ = screen.push(Stdout.out.cut_bytes("\x1b[?1049l").0)
  screen.frame(0).text()
}

// Runs the program while `user` works at the keyboard and on the disk. If it's still running after
// that, Ctrl-C ends it, which leaves any dialog on the screen.
fn run_while(exit_code: u8 = 130, user: fn()) {
  // If a key or a signal were lost, the program would rightly keep running.
  run_as_written()
  Stdout.out.clear()
  await_keys(2s)
  (ended_with, _) = tasks.all(
    () => main(),
    () => {
      _ = tasks.sleep(1s)
      user()
      press("\x03")
    },
  )
  expect ended_with == exit_code
}

// This is for a run that should end by itself. Unlike `run_while`, it lets a thorough test damage
// the input, and the q is in case that makes a history which opens.
fn exit_code_unattended() -> u8 {
  send("q")
  main()
}

// Types the keys, and waits for the program to deal with them.
fn press(keys: Str) {
  send(keys)
  settle()
}

fn send(keys: Str) {
  Stdin.after(1s, keys)
  await_keys(1s + time_to_settle)
}

const time_to_settle = 20s

fn settle() { _ = tasks.sleep(time_to_settle) }

fn await_start_of_save() {
  while Fs.changes_tried == 0 { _ = tasks.sleep(1ms) }
}

// The fake keyboard sleeps until the input that it knows of, so this gives it a time to look again.
fn await_keys(time: Duration) { Stdin.after(time, "") }

const escape = "\x1b[27u"

fn put_history(history: [u8]) { Fs.files["client.csv"] = history }

test "q quits, and the terminal is put back" {
  run_while(exit_code: 0, () => {
    press("n")
    press("q")
  })

  expect Terminal.mode is :normal and last_screen().contains("Sell 250 ACME for 5,000.00")
}

test "Ctrl-C isn't a success" {
  run_while(exit_code: 130, () => {
    press("\x03")
    expect Terminal.mode is :normal
  })
}

test "the terminal is put back after SIGTERM" {
  Signals.after(2s, :term)
  run_while(() => {
    settle()
    expect Terminal.mode is :normal and Signals.exit_signal == :term
  })
}

test "it says so if there's no terminal" {
  Terminal.attached = false
  expect exit_code_unattended() == 1
  expect Log.lines.any(line => line.contains("can't use the terminal"))
}

test "a history with bad lines isn't opened, and each one is listed" {
  put_history(
    heading + "soon,buy,A,1,1,,,\n" + acme.trim_prefix(heading) + "2024-01-01,lend,A,1,1,,,"
  )
  expect exit_code_unattended() == 1
  expect Stdout.out.is_empty()
  expect Log.lines == [
    `which-shares: line 2: date is "soon", but should be a date such as 2024-03-31`,
    `which-shares: line 10: action is "lend", but should be buy, sell, split, merge or spinoff`,
  ]
}

test "a split under a mistyped name is refused, and the name is given" {
  put_history(the_purchase + "2021-06-01,split,ACNE,,,,2 for 1,\n" + the_sale)
  expect exit_code_unattended() == 1
  expect Stdout.out.is_empty()
  expect Log.lines == [`which-shares: line 3: this splits "ACNE", which no line buys`]
}

test "a split that's listed twice is refused, and the earlier line is given" {
  splits =
    ["2 for 1", each("2 for 1", "4 for 2")].map(ratio => "2021-06-01,split,ACME,,,,{ratio},\n")
  put_history(the_purchase + splits.join("") + the_sale)
  expect exit_code_unattended() == 1
  expect Stdout.out.is_empty()
  expect Log.lines == ["which-shares: line 4: this repeats the split on line 3"]
}

test "a spin-off that's listed twice is refused, and the earlier line is given" {
  rows = "2021-06-01,spinoff,ACME,,,,1 for 1,,BOLT,20\n2021-06-01,spinoff,ACME,,,,1 for 2,,BOLT,25"
  put_history(the_purchases + rows)
  expect exit_code_unattended() == 1
  expect Stdout.out.is_empty()
  expect Log.lines == ["which-shares: line 5: this repeats the spin-off on line 4"]
}

test "a missing history is reported" {
  Fs.files.clear()
  expect exit_code_unattended() == 1
  expect Log.lines == ["which-shares: client.csv: no such file or folder"]
}

test "--year-starts moves a sale to another tax year" {
  Env.arguments = ["client.csv", "--year-starts", "04-06"]
  run_while(exit_code: 0, () => {
    press("g")
    press("q")
  })

  expect last_screen().contains("2021/22   ACME")
}

test "a tax year can't start on a day that some years lack" {
  Env.arguments = ["client.csv", "--year-starts", "02-29"]
  expect exit_code_unattended() == 2
  expect Stdout.out.is_empty()
  expect Log.lines.any(line => line.contains("must be a month and a day, such as 04-06"))
}

test "w writes the paper for the method that's chosen" {
  (key, title) =
    each(("1", "Oldest-first"), ("2", "Named-lot"), ("3", "Average-cost"), ("a", "not chosen"))
  run_while(() => press("w{key}"))
  expect Fs.files["working-paper.txt"].contains("Method:    {title}")
  expect last_screen().contains("Wrote working-paper.txt")
}

test "a paper that took ten seconds to save is reported" {
  seconds = each(1, 10)
  run_while(() => {
    send("wa")
    await_start_of_save()
    Sim.delay(seconds * 1000)
    settle()
  })

  expect Fs.files.has("working-paper.txt") and last_screen().contains("Wrote working-paper.txt")
}

test "a figure that was looked for goes in the paper" {
  run_while(() => press("f1746.67\rwa"))
  expect Fs.files["working-paper.txt"].contains("1,746.67 matches to the cent.")
}

fn saved_paper() -> Text { Fs.files["working-paper.txt"].utf8_lossy() }

test "a security that no merge touched has carried cost in the reconciliation, but not its trace" {
  put_history(
    full_heading + """
      2019-01-10,buy,ACME,100,1000.00,,,,,
      2019-02-10,buy,ZED,10,500.00,,,,,
      2020-06-01,merge,ACME,,,,1 for 1,,NOVA,
      """
  )
  run_while(() => press("w1"))
  paper = squeezed(saved_paper())
  expect paper.contains("Security Cost of sales + Cost held + Carried out - Carried in = Cost paid")
  expect paper.contains("\nOldest-first ZED 0.00 500.00 0.00 0.00 500.00\n")
  expect paper.contains("\nOldest-first 2019-02-10 2019-02-10 3 10 0.00 500.00 500.00\n")

  column = each("+ Carried out", "- Carried in")
  tables = passages_in(saved_paper()).filter(passage => passage.columns.has(column))
  expect tables.filter_map(passage => copy passage.security) == ["ACME", "NOVA"]
}

test "a split that changed nothing is listed as a split, even in a history that has a merge" {
  put_history(
    full_heading + """
      2019-01-10,buy,ACME,100,1000.00,,,,,
      2018-06-01,split,ACME,,,,2 for 1,,,
      2020-06-01,merge,ACME,,,,1 for 1,,NOVA,
      """
  )
  run_while(() => press("w1"))
  expect saved_paper().contains("""
    Splits that changed nothing
    ===========================

    2018-06-01 Split ACME 2 for 1 (line 3)
        No shares were held, so this split changed nothing. Check its date.


    Gains by tax year
    """)

  // The paper has the warning, so the notice doesn't.
  expect last_screen().trim().ends_with("\nWrote working-paper.txt")
}

test "a security that's first bought after a stop has no figures" {
  put_history(
    heading + """
      2019-01-10,buy,ACME,100,1000.00,,,
      2020-01-10,sell,ACME,101,2000.00,,,
      2021-01-10,buy,BOLT,10,500.00,,,
      """
  )
  run_while(() => press("w1"))
  expect squeezed(last_screen()).contains("Buy 10 BOLT not replayed not replayed not replayed")
  paper = squeezed(saved_paper())
  expect paper.contains("\nOldest-first BOLT 0.00 0.00 0.00\n")
  expect paper.contains("Trace of BOLT\n=============\n\nNo purchase was replayed.\n\nConventions")
}

test "nothing is written until a choice is made" {
  run_while(() => press("w\r "))
  expect Fs.files.keys() == ["client.csv"]
}

test "an earlier paper is replaced only after y, by the paper that was asked for" {
  keys = "f1746.67\rw{each("1", "2", "3", "a")}"
  run_while(() => press(keys))
  wanted = replace(edit Fs.files["working-paper.txt"], copy "earlier".bytes)
  run_while(() => press(keys))
  expect Fs.files["working-paper.txt"] == "earlier" and last_screen().contains("is already there")
  run_while(() => press("{keys}y"))
  expect Fs.files["working-paper.txt"] == wanted
}

test "the paper has the tax year that was asked for, even after a reload" {
  Env.arguments = ["client.csv", "--year-starts", "04-06", "--paper", "other.txt"]
  run_while(() => press(each("wa", "rwa")))
  paper = Fs.files["other.txt"]
  expect paper.contains("Tax year:  starts on 04-06") and paper.contains("2021/22")
}

test "the paper is never written over the history" {
  Env.arguments = ["client.csv", "--paper", each("client.csv", "./client.csv")]
  run_while(() => press("way"))
  expect Fs.files["client.csv"] == acme and last_screen().contains("the history itself")
}

test "a full disk is reported, and leaves the earlier paper" {
  Fs.files["working-paper.txt"] = copy "earlier".bytes
  Fs.free_bytes = 0
  run_while(() => press("way"))
  expect Fs.files["working-paper.txt"] == "earlier" and last_screen().contains("Not written")
}

test "a full disk leaves no part of a new paper" {
  Fs.free_bytes = 100
  run_while(() => press("wa"))
  expect Fs.files.keys() == ["client.csv"] and last_screen().contains("Not written")
}

const sales_heading =
  "method,tax_year,security,sold,sale_line,lot,bought,purchase_line,shares,proceeds,cost,gain\n"

// The rows for `sale_of_both` under each method.
const sales_rows: List<Text> = [
  """
    Oldest-first,2022,ACME,2022-03-01,4,a,2019-01-10,2,100,4000.00,1000.00,3000.00
    Oldest-first,2022,ACME,2022-03-01,4,b,2020-01-10,3,50,2000.00,1500.00,500.00

    """,
  """
    Named-lot,2022,ACME,2022-03-01,4,a,2019-01-10,2,50,2000.00,500.00,1500.00
    Named-lot,2022,ACME,2022-03-01,4,b,2020-01-10,3,100,4000.00,3000.00,1000.00

    """,
  """
    Average-cost,2022,ACME,2022-03-01,4,a,2019-01-10,2,75,3000.00,750.00,2250.00
    Average-cost,2022,ACME,2022-03-01,4,b,2020-01-10,3,75,3000.00,2250.00,750.00

    """,
]

test "s saves the sales for the method that's chosen, from either screen, and no paper" {
  put_history(the_purchases + sale_of_both)
  method = each(0..3)
  run_while(() => press("{each("", "g")}s{method + 1}"))
  expect Fs.files["sales.csv"] == sales_heading + sales_rows[method]
  expect Fs.files.size == 2 and last_screen().contains("Wrote sales.csv")
}

test "s replaces the file with no question" {
  put_history(the_purchases + sale_of_both)
  run_while(() => press("s1sa"))
  expect Fs.files["sales.csv"] == sales_heading + sales_rows.join("")
  expect last_screen().contains("Wrote sales.csv")
}

test "the sales go to the file after --sales, with the tax year that was asked for" {
  Env.arguments = ["client.csv", "--year-starts", "04-06", "--sales", "out.csv"]
  put_history(
    the_purchases + """
      2021-06-01,merge,ACME,,,,1 for 2,,"Nova, Inc.",
      2022-03-01,sell,"Nova, Inc.",12.5,500.00,5.00,,ACME/b,,
      """
  )
  run_while(() => press("s2"))
  row = `Named-lot,2021/22,"Nova, Inc.",2022-03-01,5,ACME/b,2020-01-10,3,12.5,495.00,750.00,-255.00`
  expect Fs.files["out.csv"] == "{sales_heading}{row}\n"
  expect not Fs.files.has("sales.csv") and last_screen().contains("Wrote out.csv")
}

test "with no sales, nothing is saved after Escape, and only the heading after a choice" {
  put_history(the_purchases)
  run_while(() => press("s\x1b[27ua"))
  expect Fs.files.keys() == ["client.csv"]
  run_while(() => press("sa"))
  expect Fs.files["sales.csv"] == sales_heading
}

test "no sales are saved if the replay stops, and the screen gives the line" {
  put_history(
    "{the_purchases}{sale_of_both}2022-04-01,sell,ACME,{each("51,2000.00,,,", "1,9,,,b")},,"
  )
  Fs.files["sales.csv"] = copy "earlier".bytes
  run_while(() => press("s{each("1", "a")}"))
  expect Fs.files["sales.csv"] == "earlier"
  expect last_screen().contains("The replay stops at line 5, so nothing was saved.")
}

test "s says how many entries changed nothing, and the line of the first that was replayed" {
  put_history(
    full_heading + """
      2019-01-10,buy,ACME,100,1000.00,,,,,
      2018-09-01,spinoff,ACME,,,,1 for 2,,BOLT,20
      2018-06-01,split,ACME,,,,2 for 1,,,
      2021-03-01,sell,ACME,100,2000.00,,,,,
      """
  )
  run_while(() => press("s1"))
  row = "Oldest-first,2021,ACME,2021-03-01,5,2019-01-10,2019-01-10,2,100,2000.00,1000.00,1000.00"
  expect Fs.files["sales.csv"] == "{sales_heading}{row}\n"
  expect last_screen()
    .trim()
    .ends_with("\nWrote sales.csv\n2 entries changed nothing. The first is at line 4.")

  // The warning doesn't come back with the next notice.
  run_while(() => press("s1r"))
  expect last_screen().trim().ends_with("\nReloaded client.csv")
}

// The line of each entry that the paper lists as having changed nothing.
fn idle_lines_in(paper: [u8]) -> List<Text> {
  list = paper.utf8_lossy().cut_text("Gains by tax year").0
  list.lines().filter_map(line => Text(try (try line.cut_text("(line ").1).strip_suffix(")")))
}

test "s and w both tell of the entries that changed nothing" (plan: Plan, name_size: u8) {
  expected = model_of(Plan { ..plan.first(20), may_stop: false })
  put_history(expected.history)
  Env.arguments = ["client.csv", "--sales", "{"s".repeat(name_size % 200)}.csv"]
  run_while(() => press("w1{each("", "g", "\x1b[F")}sa"))

  lines = idle_lines_in(Fs.files["working-paper.txt"])
  expect lines.size == expected.outcomes.count(outcome => outcome.warning() is not none)
  notice = last_screen().cut_text("\nWrote ").1 else panic("there's no notice")
  expect notice.trim().lines()[1..].join("\n") == match lines.size {
    0 => ""
    1 => "1 entry changed nothing. It's at line {lines[0]}."
    else => "{lines.size} entries changed nothing. The first is at line {lines[0]}."
  }
}

test "the screen says why the sales weren't written, and the program goes on" {
  Env.arguments = ["client.csv", "--sales", "no/such.csv"]
  put_history(the_purchases + sale_of_both)
  run_while(() => press("s1"))
  expect last_screen().contains("no/such.csv: no such file or folder")
  run_while(() => press("s1\x1b[27un"))
  expect last_screen().contains("entry 3 of 3") and Fs.files.keys() == ["client.csv"]
}

test "a full disk leaves the earlier sales" {
  Fs.files["sales.csv"] = copy "earlier".bytes
  Fs.free_bytes = 100
  run_while(() => press("sa"))
  expect Fs.files["sales.csv"] == "earlier" and last_screen().contains("Not written")
}

test "the sales are never saved over the history" {
  Fs.files["sales.csv"] = copy acme.bytes
  Env.arguments = ["client.csv", "--sales", each("client.csv", "./client.csv")]
  if each(false, true) { Env.arguments = ["sales.csv"] }
  run_while(() => press("sa"))
  expect Fs.files.values().all(file => file == acme)
  expect last_screen().contains("the history itself")
}

// Opens a history that stops, goes to the stop, and reloads once the file has been changed.
fn reload_after_edit(history: Str) {
  put_history(acme + oversale)
  run_while(() => {
    press("nnnn")
    put_history(history)
    press("r")
  })
}

test "r reloads a history that has been mended" {
  reload_after_edit(acme + oversale + "2023-12-01,buy,ACME,1,10,,,")
  expect last_screen().contains("entry 8 of 11") and not last_screen().contains("stops")
}

test "r reloads a history that has become shorter" {
  reload_after_edit("{heading}2023-12-01,buy,ACME,1,10,,,")
  expect last_screen().contains("entry 1 of 1")
}

test "a reload that fails keeps what was on the screen" {
  reload_after_edit("{heading}soon,buy,A,1,1,,,")
  expect last_screen().contains(`line 2: date is "soon"`)
    and last_screen().contains("entry 8 of 10")
}

test "the sales are saved once a reload has mended the stop" {
  put_history("{the_purchases}{sale_of_both}2022-04-01,sell,ACME,51,2000.00,,,,,")
  run_while(() => {
    put_history("{the_purchases}{sale_of_both}")
    press("rs1")
  })

  expect Fs.files["sales.csv"] == sales_heading + sales_rows[0]
}

// The checksums are from sha256sum. The first file has all that the reader tidies away.
const exported =
  "\u{feff}date,action,security,shares,amount\r\n2020-01-02,buy,Caf\u{e9},1,10\r\n\r\n"

const exported_sum = "5392b79b019adb75da3fd3b6507d7ee87d9b8cdc38f1448744175c2bb8ef3256"
const edited = "date,action,security,shares,amount\n2020-01-02,buy,Tea,1,10"
const edited_sum = "38dfcef3d727bb44db5d5d4436be30d232de1d086882eddbf3529dd930d7d5af"

// Opens `exported`, changes the file to `text`, and then types the keys.
fn paper_after_edit(text: Str, keys: Str) -> List<u8> {
  put_history(exported)
  run_while(() => {
    put_history(text)
    press(keys)
  })

  Fs.files["working-paper.txt"]
}

test "the paper has the SHA-256 and the entries of the file" {
  paper = paper_after_edit(exported, "wa")
  expect paper.contains("History:   client.csv\nSHA-256:   {exported_sum}\n")
  expect paper.contains("Trace of Café")
}

test "a reload gives the paper the new file's SHA-256" {
  paper = paper_after_edit(edited, "rwa")
  expect paper.contains("SHA-256:   {edited_sum}\n") and paper.contains("Trace of Tea")
}

fn sold_for(amount: Str) -> List<u8> {
  concat([heading, "2019-01-10,buy,ACME,100,1000.00,,,\n2022-03-01,sell,ACME,50,{amount},,,\n"])
}

fn sales_with(figures: Str) -> Text {
  "{sales_heading}Oldest-first,2022,ACME,2022-03-01,3,2019-01-10,2019-01-10,2,50,{figures}\n"
}

fn says_to_reload() -> Bool {
  last_screen().contains("The history has changed") and last_screen().contains("Press r")
}

test "after a correction, nothing is saved until the history is reloaded" {
  put_history(sold_for("2000.00"))
  close = each("", escape)
  run_while(() => {
    press("s1")
    put_history(sold_for("2500.00"))
    for keys in ["s1", "w1"] {
      press(keys)
      expect Fs.files["sales.csv"] == sales_with("2000.00,500.00,1500.00")
      expect Fs.files.size == 2 and says_to_reload()
      press(close)
    }

    press("rs1")
    expect Fs.files["sales.csv"] == sales_with("2500.00,500.00,2000.00")
    expect last_screen().contains("Wrote sales.csv") and not says_to_reload()
  })
}

test "after a reload that failed, nothing is saved until the first bytes are back" {
  put_history(sold_for("2000.00"))
  run_while(() => {
    put_history(sold_for("25x0.00"))
    press("r{escape}s1")
    expect Fs.files.size == 1 and says_to_reload()
    put_history(sold_for("2000.00"))
    press("{each("", escape)}s1")
    expect Fs.files["sales.csv"] == sales_with("2000.00,500.00,1500.00")
  })
}

test "after a reload that failed, s and w ask nothing until its message is closed" {
  put_history(sold_for("2000.00"))
  key = each("s", "w")
  run_while(() => {
    put_history(sold_for("25x0.00"))
    press("r")
    message = last_screen()
    expect message.contains("Not reloaded, so the screen is as it was")
    expect message.contains(`line 3: amount is "25x0.00"`)
    press(key)
    expect last_screen() == message
    press("{escape}{key}")
    expect last_screen().contains("Which method")
  })
}

test "a figure that was looked for is kept through a reload, and looked for again" {
  put_history(sold_for("2000.00"))
  run_while(() => {
    press("f1500\r")
    put_history(sold_for("2500.00"))
    press("rw1")
  })

  expect squeezed(saved_paper()).contains("""
    The reported figure
    ===================

    No total or sale comes to 1,500.00. These are the nearest.

    Sales Method Gain Off by
    2022, ACME Any 2,000.00 500.00
    2022, All securities Any 2,000.00 500.00
    All years, ACME Any 2,000.00 500.00
    All years, All securities Any 2,000.00 500.00
    2022-03-01 Sell 50 ACME Any 2,000.00 500.00


    Cost reconciliation
    """)
}

test "a history that was moved to where a save goes isn't lost" {
  (name, keys) = each(("sales.csv", "s1"), ("working-paper.txt", "w1y"))
  run_while(() => {
    io.rename("client.csv", "./{name}")
    press(keys)
    expect Fs.files[name] == acme and last_screen().contains("client.csv can't be read")
  })
}

test "a change to the history is told in place of a stop" {
  put_history(acme + oversale)
  run_while(() => {
    put_history(acme)
    press(each("s1", "w1"))
  })

  expect Fs.files.size == 1 and says_to_reload() and not last_screen().contains("replay stops at")
}

test "a history that changes during a save leaves the earlier file" {
  (name, keys) = each(("sales.csv", "s1"), ("working-paper.txt", "w1y"))
  Fs.files[name] = copy "earlier".bytes
  run_while(() => {
    send(keys)
    await_start_of_save()
    put_history(sold_for("2500.00"))
    settle()
  })

  expect Fs.files[name] == "earlier" and Fs.files.size == 2 and says_to_reload()
}

test "a pipe in the history's place isn't waited for" {
  run_while(() => {
    io.remove("client.csv")
    file_details.make_pipe("client.csv", 0x180)
    press(each("s1", "w1"))
    expect last_screen().contains("client.csv can't be read")
  })
}

// The first two are histories of one size, and the third has the first's entries.
type Version = first | corrected | padded | mistyped | not_text | empty | missing

fn Version.bytes(self) -> List<u8>? {
  match self {
    :first => sold_for("2000.00")
    :corrected => sold_for("2500.00")
    :padded => concat([sold_for("2000.00"), "\n"])
    :mistyped => sold_for("25x0.00")
    :not_text => concat([sold_for("2000.00"), [0xff]])
    :empty => List<u8>()
    :missing => none
  }
}

fn Version.put(self) {
  if @bytes() is some(bytes) { put_history(bytes) } else { io.remove("client.csv") }
}

// A save's last key may come after another edit, while its question is on the screen.
type Move = put(Version) | reload | save(Saved, meanwhile: Version?)

table Saved | file: Str           | keys: Str | last_key: Str | earlier: Str? {
  sales     | "sales.csv"         | "s"       | "1"           | "earlier"
  new_sales | "sales.csv"         | "s"       | "a"           | none
  paper     | "working-paper.txt" | "w1"      | "y"           | "earlier"
  new_paper | "working-paper.txt" | "w"       | "a"           | none
}

test "a file is saved just when the history's file has what was loaded" (moves: List<Move>) {
  Version.first.put()
  run_while(() => check_moves(moves.first_items(8)))
}

fn check_moves(moves: [Move]) {
  var loaded = Version.first, current = Version.first
  for move in moves {
    match move {
      :put(version) => {
        current = version
        current.put()
      }
      :reload => {
        press("r{escape}")
        if current is :first | :corrected | :padded { loaded = current }
      }
      :save(saved, meanwhile) => {
        io.remove("./{saved.file}")
        if saved.earlier is some(text) { Fs.files[saved.file] = copy text.bytes }
        press(saved.keys)
        is_refused_early = saved == :paper and current != loaded
        current = meanwhile else current
        current.put()
        press(saved.last_key)
        text = Fs.files.get(saved.file)?.utf8()
        if current == loaded and not is_refused_early {
          gain = if current == :corrected { "2000.00" } else { "1500.00" }
          expect text is some(written) and written.replace(",", "").contains("{gain}\n")
        } else {
          expect text == saved.earlier
          expect last_screen().contains("client.csv can't be read") or says_to_reload()
        }

        press(escape)
      }
    }
  }
}
