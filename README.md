# Which Shares Were Sold

This program is for an accountant who has inherited years of a client's share dealings, and a gain that nobody can explain. It replays the purchases, splits, mergers, spin-offs and sales on a full terminal screen, and shows which lots each sale uses up under three methods, side by side. It then writes a working paper that traces every gain to its purchases. Which method is lawful is left to you.

## From a history to a working paper
A history is a CSV file with a row for each dealing. In this example, the client reported a gain of 2,360.70, and you want to know where it came from.

**1. Build the program, and open the history.** The terminal needs 80 columns and 24 rows.

    stet build
    tmp/main examples/client.csv

**2. Press `n` twice** to reach a sale on which the methods disagree. The middle of the screen shows its gain under each, and the lots that each one sells:

```
2022-05-09 Sell 450 ACME                     9,437.59     2,355.12     6,490.11
─ 2022-05-09 Sell 450 ACME for 12,595.05 after a fee of 4.95 (line 10) ─────────
  Broker's letter of 9 May
                       Oldest-first             Named-lot          Average-cost
Shares         ░░░░░░░░████████████  ██████████░░░██░░░░░  ░░░░██████░░███░██░█
░ Sold             shares      cost      shares      cost      shares      cost
first                 450  3,157.46                     -         225  1,578.73
bonus                             -         150  1,829.98       112.5  1,372.48
2018-11-05                        -         180  3,489.95        67.5  1,308.73
peak                              -         120  4,920.00          45  1,845.00
```

**3. Press `f`, and type 2360.70.** The screen says that this matches the total for 2022 under named-lot. Press Enter, and that finding will go in the paper.

**4. Press `w` and then `2`** to write the paper with named-lot traced, and press `q` to quit. If there's already a paper, the program asks before it replaces it.

The paper is working-paper.txt. It has the gains by tax year under all three methods, a reconciliation of cost, and a trace of each security. This is its trace of that sale:

```
2022-05-09 Sell 450 ACME for 12,595.05 after a fee of 4.95 (line 10)
    Note: Broker's letter of 9 May
    Lots named: peak; 2018-11-05; bonus=150

    Method     Lot         Bought      Line  Shares   Proceeds       Cost       Gain
    Named-lot  bonus       2017-08-02  3        150   4,198.35   1,829.98   2,368.37
    Named-lot  2018-11-05  2018-11-05  5        180   5,038.02   3,489.95   1,548.07
    Named-lot  peak        2021-11-15  9        120   3,358.68   4,920.00  -1,561.32
    Named-lot  Total                            450  12,595.05  10,239.93   2,355.12
```

## Keys and options
| Key | What it does |
|-|-|
| arrows, Space, Home, End | Step through the entries |
| `n`, `p` | Go to the next sale, or the one before |
| `d`, `u` | Scroll the lots |
| `g` | Show the gains by tax year |
| `f` | Find which year and method give a reported gain |
| `w` | Write the working paper, tracing one method or all three |
| `s` | Save the sales for a spreadsheet, under one method or all three |
| `r` | Reload the history after you've edited it |
| `?`, `q` | List the keys, and quit |

Long names wrap, and Page Down scrolls a dialog that's too tall.

The paper goes to working-paper.txt in the current folder, or to the file after `--paper`. The sales go to sales.csv, or to the file after `--sales`. The tax year is the calendar year, unless you give its first day, as in `--year-starts 04-06`.

`w` and `s` save only if the history's file still has the bytes that were loaded, both when the save starts and once its figures are worked out. If the file has changed, the screen says to press `r`, and if it can't be read under its name, the screen says that. Either way, earlier files are left as they were. A history from a pipe can't be read twice, so it's saved as it was loaded.

## The methods
- **Oldest-first** sells the earliest shares that are still held.
- **Named-lot** sells the lots that the sale names, or the oldest if it names none.
- **Average-cost** sells the same fraction of every lot, which prices the sale at the holding's average.

Part of a lot, or of the average-cost pool, costs its fraction to the nearest cent, with half a cent rounded up. The rest stays with what's held. A sale's proceeds are shared among its lots by their shares. A spin-off's cost is rounded the same way, lot by lot or once for the pool. A split rounds the holding to a millionth of a share, and a merge or a spin-off rounds its new shares as a split does.

## The history
The file is in UTF-8 and in one currency, and its first row names the columns. They can be in any order, and the first five of these are required.

| Column | What it holds |
|-|-|
| date | A day, such as 2024-03-31 |
| action | buy, sell, split, merge or spinoff |
| security | A name or a ticker |
| shares | How many were bought or sold, to at most six places. Blank for any other action |
| amount | The price of them all, before any fee. Blank for any other action |
| fee | Added to a purchase's cost, or taken off a sale's proceeds |
| ratio | For a split, new shares for old: `2 for 1`, or `1 for 4` for a reverse split. For a merge or a spin-off, shares of `into` for those held. Either side may have six decimal places |
| into | For a merge or a spin-off, the other security |
| percent | For a spin-off, how much of the cost goes with it: from 0 to 100, to at most six places |
| lot | For a purchase, a name for its lot, which is otherwise its date. For a sale, the lots sold, as in `peak; bonus=150`. Counts are met first, and lots without one make up the rest in the order written |
| note | Anything, for the screen and the paper |

A history with a bad line isn't opened. The program lists every bad line, and exits with code 1.

A split is a bad line if no line buys its security, or if an earlier line has the same security, day and ratio. A split that resizes nothing, as when no shares are held, may be harmless or may have the wrong year. It's replayed, the screen says so at that entry, and the paper lists it above the gains.

Case is ignored in the names of securities and lots. A file can't say what language it's in, so i, I, ı and İ are all one letter: Şişe and ŞİŞE are one security, and so are Yapı and YAPI. Other accents do tell names apart, so Nestlé and NESTLE are two securities. Names are shown as they're spelled.

Entries are replayed in date order, and the order within a day follows the file's direction. Each entry's date is compared with that of the entry above it, across all securities. If the date falls more often than it rises, the file is taken as newest first: each day is replayed from the bottom up, and the screen and the paper say so. Otherwise each day is replayed from the top down, as it is in a file of a single day. Line numbers are always the file's own.

## Mergers, spin-offs and changes of name
This is examples/merger.csv:

```
date,action,security,shares,amount,ratio,into,percent,lot,note
2019-01-10,buy,ACME,100,1000.00,,,,first,
2020-01-10,buy,ACME,100,3000.00,,,,bonus,
2021-06-01,spinoff,ACME,,,0.5 for 1,BOLT,20,,
2021-09-01,merge,ACME,,,1 for 1,NOVA,,,Change of name
2022-03-01,sell,NOVA,50,2500.00,,,,ACME/bonus,
```

- A `merge` turns every share held into shares of `into`, with all their cost. A change of name is a merge at 1 for 1.
- A `spinoff` leaves the shares as they are, and gives shares of `into` as well, with `percent` of the cost held at that moment. Here that's 100 BOLT, which cost 800.00.

Neither is a sale. Each method carries its own lots, which keep their purchases' dates and lines, and go among any lots of `into` in the order of their purchases. Away from the security that it was bought in, a lot has a name such as `ACME/bonus`. Two lots of one purchase that meet become one. The sale here is a gain on NOVA of 2,100.00, 1,300.00 or 1,700.00, which the paper traces to the purchases of ACME.

The screen shows what each lot carried, and the paper has that in the traces of both securities. Each security's figures add up as cost of sales + cost held + carried out - carried in = cost paid.

A security that some line has under `into` counts as bought. A merge or a spin-off is a bad line if its security is never bought, if an earlier line has the same action, security, `into` and day, or if it would give a security two lots of one name. If no shares are held it changes nothing, and you're told as you are for a split.

## The sales file
`s` saves the sales, lot by lot, as CSV in UTF-8. It replaces whatever is there without asking, unless that's the history itself. This is examples/merger.csv under all three methods:

```
method,tax_year,security,sold,sale_line,lot,bought,purchase_line,shares,proceeds,cost,gain
Oldest-first,2022,NOVA,2022-03-01,6,ACME/first,2019-01-10,2,50,2500.00,400.00,2100.00
Named-lot,2022,NOVA,2022-03-01,6,ACME/bonus,2020-01-10,3,50,2500.00,1200.00,1300.00
Average-cost,2022,NOVA,2022-03-01,6,ACME/first,2019-01-10,2,25,1250.00,200.00,1050.00
Average-cost,2022,NOVA,2022-03-01,6,ACME/bonus,2020-01-10,3,25,1250.00,600.00,650.00
```

There's a row for each lot of each sale that the paper traces, and there are no totals. Sales are in the order of the replay, across all securities, and within a sale the methods and lots are in the paper's order. Each method accounts for the whole sale, so pick out one before you add up a column. `sale_line` and `purchase_line` are lines of the history.

Names, tax years and figures are as the paper has them, with no commas between thousands. A cell is quoted only if it has a comma, a quote or a line break.

If any splits, merges or spin-offs changed nothing, the screen says under its notice how many, and gives the line of the first that was replayed. They're the ones that the paper lists.

If the replay has a stop, nothing is saved, and the screen gives the stop's line. An earlier file is then left as it was, as it is if the save fails.

## Limits
**Some mistakes in a history get no warning,** so check for these yourself.
- A trade that's pasted twice counts twice. So does a split or a spin-off that's listed under two dates, and so does one split that's written with two unequal ratios, such as `4 for 3` and `1.333333 for 1`.
- A mistyped name opens a holding of its own, whether it's a purchase's `security` or an `into`, since nothing can tell it from a real one.
- A wrong year, a last line that's cut short, or `1.000` for a thousand is read as it stands.
- Two ditto marks (`"`) can hide a row, if a line between them ends in CR alone.

**The order within a day comes from the file.**
- One direction serves for the whole file, so don't paste together statements that run opposite ways.
- A short file that's grouped by security can be taken as newest first.
- A split that's replayed after that day's purchase resizes it, even if the shares were bought at the new price.

**Some things can't be entered as they stand.**
- Two names that differ only in case, or only in i, I, ı and İ, can't be kept apart.
- Cash for a fraction of a share has to be entered as a sale.
- A merger that pays cash as well as shares isn't covered.
- A day's second spin-off takes its percent of what the first left. So for 20% and then 20% of the original cost, enter 20 and 25.

**Saving and reloading need some care.**
- `s` replaces the paper if you give both files one name.
- A long save shows nothing and ignores Ctrl-C. If you close the terminal then, a hidden file with the client's figures can be left beside the one that was being saved.
- A change to the history isn't seen if it comes at the very end of a save, while the finished file is being put in place.
- `r` on a named pipe waits until something writes to it again.
- A spreadsheet may take a name such as `007` or `=A1` for a number or a formula. So import the sales file as UTF-8, with `security` and `lot` as text.

**A long history can be slow, and its files can be large.** Each step replays its security from the start. Average-cost has a row for every lot at every sale, and a merge or a spin-off has a row for every lot in two traces. What was carried is kept in memory, and so is a paper that doesn't replace a file, until it's saved. The sales file never is.
- With 20,000 entries in 100 securities, loading took 0.2 s. For all three methods, the paper took 0.6 s and was 50 MB, and the sales file took 0.6 s and was 71 MB.
- With 5,000 entries in one security, a step took 0.2 s, and the paper was 240 MB. With 10,000, a step took 0.9 s, and the sales file took 9 s and was 1.1 GB.
- With 19,900 purchases in 100 securities that merge one into the next, loading took 0.9 s, and one method's paper took 5 s and was 370 MB.

## What's proved
These hold for any history, whenever the program gives an answer. The proofs start from the rows under the heading, and take the reading of each cell as given. They cover the figures and when a file is saved, but not how the figures are shown or written.

**Cost and shares**
- Cost assigned to sales plus cost still held equals cost paid, to the cent, under each method. That holds over all securities, and for each one once what was carried in and out is counted. Cost paid is the sum of the purchases that were replayed, and a sale moves no cost or share from one purchase to another.
- A split leaves every lot's cost as it was, and resizes each to within a millionth of a share.
- A merge or a spin-off never makes or loses a cent. Under each method, a purchase's cost equals what it gave to sales plus what it still holds, across all securities.
- If shares are held, a merge or a spin-off carries each method's own lots. Each gives its new shares to within a millionth, and all of its cost or the spin-off's percent, rounded as above. A merge leaves no shares, and a spin-off leaves them as they were. The other security then has one lot at most for each purchase, in their order. If no shares are held, no cost or share moves.
- The replay notes each replayed entry that changed nothing, with the number of shares held: a split that leaves that number as it was, or a merge or a spin-off of no shares. It notes no other entry.
- The replay never gets past a sale of more shares than are held, and what's held afterwards counts nothing from that entry on. It stops for nothing else but names that can't supply a sale, or more shares than can be counted.
- For every security, the methods agree on the shares held and the cost paid.

**The methods.** Each one's figures come from its own rule, applied to its own lots.
- Under each, the parts of a sale add up to its shares, its proceeds and the cost assigned to it, and no lot gives more than it has. Each part gets its share of the proceeds, to within a cent.
- Oldest-first takes no share while an older one is left. Nor does named-lot, if the sale names no lots.
- Named-lot meets each count, makes up the rest from the lots without one in the order written, and takes no share from any other lot. It accepts a sale just when every name is of a lot that's held, each lot has what's asked of it, and the sale is no less than the counts and no more than those lots can give.
- Both price each part at its own lot's cost.
- Average-cost prices the sale at the average, rounded once. Every lot gives the same fraction of its shares and of its cost, to within a millionth of a share and a cent.

**The gains**
- A sale's gain under each method is the proceeds less the cost of that method's parts. The screen and the paper work the parts out again, and get ones that add up to that gain. The screen is never given an entry past a stop, or lots from before a reload.
- A security's gains add up to its proceeds, less the cost paid or carried in, plus the cost still held or carried out. "Gain so far" is their sum up to that entry.
- Each total is the sum of the gains on the sales of its tax year and its security. No total is there twice, and none is missing for a year or a security that has a sale.
- Under each method that's saved, the gains of the rows worked out for the sales file add up to the totals for each tax year and security, to the cent.

**Reading a history**
- If a history is opened, it has as many entries as rows, and each row has an entry with all that was read from its cells. Rows that name the same security, under `security` or `into`, share one holding.
- A name in a sale is matched only to an earlier purchase whose lot has that name in that security. If the lot was bought there, it's always found.
- The entries are in date order. The file is taken as newest first just when its date falls more often than it rises. A day's entries are then in the reverse order of their lines, and otherwise in that order.
- In a history that's opened, every split, merge and spin-off is of a security that some line buys or has under `into`. No two lines split one security by equal ratios on one day, and no two merges or two spin-offs have the same security, `into` and day.
- If a row can't be read, the history is refused and that row's line is listed, whatever is wrong with the other rows.

**Saving**
- The program saves nothing but the paper and the sales file, each only under the name that's set for it.
- It replaces a file only after checking that it isn't the history. That check goes by the name that you opened.
- Unless the history came from a pipe, a save begins only after its file was read again and had the SHA-256 that was loaded. It succeeds only if that's still so once the figures are worked out.
- The paper replaces a file only with permission.
- The sales file is never saved if the replay has a stop.

## What's only tested
**Reading a history**
- Tests cover splitting the file into numbered rows, noticing a row that stray quotes have hidden, reading the heading and each cell, and counting a fee in the cost or the proceeds. They also check that a good file is accepted. Generated files have their columns in any order, bad rows of seven kinds, and stray quotes that pair up.
- Which spellings are the same name is tested on generated names, in any case, with every form of i, with accents and with invisible characters.
- Tests cover naming unnamed and carried lots, and finding a carried lot that a sale names. They also check which lines are listed, and in what words, for a repeated lot name and for a split, merge or spin-off that's repeated or has no purchase.
- Generated histories are written both ways up, and their papers must differ only in the line numbers.

**The screen, the paper and the sales file**
- The screen's gains and costs, the totals by year, the paper's gains and reconciliation, the warnings about entries that changed nothing, and whether `f` finds a match are compared with a plain model. Its generated histories have three securities, merges and spin-offs among them, fees, unnamed lots, names with and without counts, and days that run backwards or are out of order. Another test checks that `f` lists every match.
- Three tests work from the paper's printed figures. One adds up its tables, one follows each lot's shares and cost from its purchase to the last table, and one checks that what one trace carries out, another carries in.
- Only the sums of the sales file's gains are proved, so it's read back as CSV for generated histories. Each row's lot, dates, shares, proceeds and cost are compared with the paper's traces, as is the order of the rows, and the gains are compared with the model's totals.
- A test checks that no share count under a billion is broken on the screen. It generates counts, sums and names of many lengths, on screens of 80 to 140 columns.
- A test checks that scrolling shows every lot, at 80 by 24 and larger. It generates crowded screens, scrolls them both ways by the keys and the wheel, and compares them with a very tall one.
- Examples cover the keys, the day after `--year-starts`, the lots on the screen, the nearest gains that `f` lists, names of up to 100 columns, quoting in the sales file, and the paper's SHA-256, which is compared with sha256sum's.

**Saving**
- A test checks that a save goes ahead whenever the history's file has what was loaded. It generates edits, reloads and saves in any order.
- Examples check that only your `y` lets the paper replace a file, and that a save which fails or is stopped leaves the earlier file. Others cover telling a pipe from a file, two runs that save at once, and what the screen says after each kind of save or refusal.

## What's checked as it runs
Arithmetic is checked for overflow, each purchase is checked to come after the lots that are held, and each merge or spin-off to be into another security. Nothing proves that those checks never fail. A test replays histories of the largest figures that can be read, and writes their papers and their sales.

NOTES.md has the rules that must always hold, and the smaller ones.
