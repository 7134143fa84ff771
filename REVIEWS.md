# Reviews

## 2027-01-07, at 9980f32
I found one bug, on the screen, and no wrong figure. All of this was tried on the built program, in a terminal of 80 columns and 24 rows unless it says otherwise.

### Bug: on a crowded screen, some lots can't be scrolled into view
Open this history at 80 by 24, press End, and then `d` and `u`:

```
date,action,security,shares,amount,ratio,into,percent,note
2021-04-10,sell,NOVA,800,6000,,,,"Per the broker's statement of March, confirmed by the client by telephone on 4 April"
2020-03-10,spinoff,NOVA,,,1 for 2,BOLT,20,
2020-02-10,merge,ACME,,,1 for 1,NOVA,,
2019-07-10,buy,ACME,100,1000,,,,
2019-06-10,buy,ACME,100,1000,,,,
2019-05-10,buy,ACME,100,1000,,,,
2019-04-10,buy,ACME,100,1000,,,,
2019-03-10,buy,ACME,100,1000,,,,
2019-02-10,buy,ACME,100,1000,,,,
2019-01-10,buy,ACME,100,1000,,,,
```

- **The right answer:** each of the seven lots can be brought into view. README.md says that 80 by 24 is enough and that `d` and `u` scroll the lots, and at a stop she's looking for the purchase that's missing.
- **What it did:** it shows January's lot, then March's and April's, and then June's and July's, and the same on the way back. February's and May's never appear, so they look like missing purchases. The wheel skips the same two, and Page Down, Tab and Down don't move the lots.

With NOVA called "Vanguard Total Stock Market Index Fund" and a fee on the sale, only one row of lots is shown at a time. The figures in the foot are right.

### For the owner to decide
Each of these follows the ticket, README.md or NOTES.md, but could hurt a user.

1. **`s` doesn't warn of a split that changed nothing.** Buy 100 ACME for 1,000.00 in 2019, date its 2 for 1 split 2018 by mistake, and sell 100 for 2,000.00 in 2021. `s` and `1` say only "Wrote sales.csv", and the gain is 1,000.00 where 1,500.00 was meant. The warning is only at that entry and in the paper, so someone who goes straight to `s` never sees it, despite rule 7 in NOTES.md. Should `s` mention such entries?
2. **`s` after a correction saves the old figures, unless `r` came first.** I changed a sale from 6,000.00 to 7,000.00 and pressed `s` and `1`. It said "Wrote sales.csv", and the proceeds were still 6,000.00. The ticket says "I'll do this after every correction", and this file has no SHA-256 to give it away. Should it notice that the history has changed?
3. **`s` can replace the history or the paper.** If the open history is renamed to sales.csv, `s` replaces it and it's lost, though NOTES.md says "under any name". With `--sales working-paper.txt`, `s` replaces the paper with no question.
4. **The same event on two lines may count twice, with no warning.** A 20% spin-off dated both 10 and 11 January leaves 640.00 of a cost of 1,000.00, and not 800.00. README.md warns of this only for splits. Unnamed purchases and sales that are pasted twice are replayed twice.
5. **A mistyped name changes a gain, with no warning.** That goes for `into` as well as a purchase: after a merge into NOVAA, a sale of NOVA skips the carried lots. `McDonald's` and `McDonald’s` are also two securities, which are hard to tell apart by eye.
6. **A short file that's grouped by security can be taken as newest first.** Purchases of AAA in 2021, BBB in 2020 and CCC twice on one day of 2019, and then a sale of CCC, made oldest-first sell the second CCC lot. The screen and the paper give the direction, but the sales file doesn't, and no option sets it.
7. **Some damage to a file is read as a figure.** A last line cut from `2000.00` to `20` is a sale for 20.00. Under `date,action,security,shares,amount,fee,note`, the row `2019-01-10,buy,ACME,100,1,000.00,` has an unquoted comma and a cell too few, and is a purchase for 1.00.
8. **Rounding can stop a sound history.** 100 shares split 4 for 3 and then 3 for 1 can't be sold as 400, and the screen suggests that a purchase or a split is missing. Three lots of 100 split 2 for 3 leave the second at 66.666666, so naming it for 66.666667 stops too. No sales can be saved until the counts are changed.
9. **A day's second spin-off takes its percent of what's left.** 20 and 20 of 1,000.00 give the second 160.00. Only README.md warns of it.
10. **Names reach the spreadsheet as they are,** such as `=1+1` and `007`. This is the open question in NOTES.md.

### What else I tried, and found right
- **Figures.** 150 random histories with fees, fractions, splits, merges and spin-offs, half of them newest first, with a tax year from 04-06. Their 5,062 rows of sales agreed with a model of my own: proceeds, tax years and average cost exactly, and oldest-first to within five cents of unrounded fractions. Named lots were tried only on examples.
- **Text.** Quotes, commas and accents in names, a byte-order mark, CR LF, CR alone, Latin-1, ditto marks, notes of several lines, a file cut inside a quote, a file joined to itself, the sales file as a history, and odd dates, numbers and ratios.
- **Files.** Saving to a symbolic or hard link to the history, a dangling link, a folder, a pipe and a missing folder. Replacing, shortening, spoiling and moving the history while it's open.
- **Keys.** Typing ahead, saving twice, long dialogs, and random keys while the terminal is resized from 1 by 1 to 200 by 60. Nothing panicked.
- **Size.** With 20,000 entries in one security, loading, a step, and oldest-first's sales or paper each took under 2 s. With 100,000 entries in 50,000 securities, the paper took 34 s and the rest under a second.

## 2027-01-07, a second look, at dd426c4
The code is the same as above, so that bug and those ten points still stand. I found two more bugs: a wrong gain that few clients would meet, and a misleading figure on the screen. All of this was tried on the built program, at 80 by 24.

### Bug: a Turkish name in capitals becomes a second security, and the gain is wrong
Open this, and press `s` and `1`, or `w` and `1`:

```
date,action,security,shares,amount
2019-01-10,buy,Şişe,100,1000
2020-01-10,buy,ŞİŞE,100,2500
2022-03-01,sell,ŞİŞE,100,2600
```

- **The right answer:** one holding, with a gain of 1,600.00 under oldest-first and named-lot, and 850.00 under average-cost. NOTES.md says that names "are compared without regard to case", and ŞİŞE is how Şişe is written in capitals, so nothing is mistyped.
- **What it did:** it kept two holdings, and gave 100.00 under all three methods, with no warning. The misspelling ŞIŞE is taken as the same security as Şişe.

### Bug: at a split, an ordinary share count is broken across two rows
Open this, and press End:

```
date,action,security,shares,amount,ratio
2019-01-10,buy,ACME,1234.5678,12000,
2020-06-01,split,ACME,,,10 for 1
```

- **The right answer:** the new count is 12,345.678. NOTES.md says that a count that doesn't fit "is cut to two places and marked with ~", and allows wrapping only for a figure in the billions. A fund with reinvested dividends has counts like this one.
- **What it did:** the last digit is alone on the next row, under the old count, and nothing marks the break. It reads as 12,345.67 shares and then another 8:

```
█ Held             shares      cost      shares      cost      shares      cost
2019-01-10     1,234.5678→12,345.67  1,234.5678→12,345.67  1,234.5678→12,345.67
               8                     8                     8
                          12,000.00             12,000.00             12,000.00
```

A lot of 123.456789 shares that splits 2 for 1 is broken in the same way. The example is whole at 100 columns.

### For the owner to decide
None of these is ruled out by the tickets, README.md or NOTES.md, but each could hurt a user. The first five change a gain or a holding, with no warning.

11. **One split, written two ways on one day, is applied twice.** Buy 300 for 3,000.00, list a split as both `4 for 3` and `1.333333 for 1`, and sell 400 for 6,000.00. The gain is 3,750.00, and not 3,000.00. The ratios aren't exactly equal, so the check for a repeat passes them. Should any second split of one security on one day be pointed out?
12. **A split that's added at the foot of the file resizes that day's purchases.** Buy 100 for 1,000.00 on the day of a 2 for 1 split, at the new price, and later sell 100 for 1,500.00. With the split on the last line, the gain is 1,000.00, and not 500.00. The paper says only that a day's entries were kept in the file's order. Should a trade on the day of a split be pointed out?
13. **Two tickers that differ only in case are pooled.** Some quote services write a preferred share with a small p. Buy 100 `BCPC` for 10,000.00 and then 100 `BCpC` for 2,500.00, and sell the `BCpC` for 2,600.00. Oldest-first gives a loss of 7,400.00 on BCPC, and not a gain of 100.00. Only NOTES.md says that case is ignored.
14. **A slip in a year or a count can pass.** A purchase dated `0020-01-10` becomes the oldest lot, and a sale dated 2202 goes in a tax year of its own. A count of `1.000`, as much of Europe writes a thousand, is one share.
15. **Two ditto marks can still hide a row, if the line between them ends in CR alone.** With `"` as the note of two purchases in a row, CR after the first and LF everywhere else, the second purchase is dropped and the history opens. It takes a file with mixed line endings, since CR alone is refused outside quotes.
16. **A long save shows nothing, and Ctrl-C doesn't stop it.** With 7,000 entries in one security, the screen went on asking "Replace the file?" for six seconds after `y`. After Ctrl-C the old paper was still replaced, and the program then ended with code 130, as if it had been stopped.
17. **Closing the terminal during a long save leaves a hidden copy of the client's figures.** The old paper was safe, but beside it was `.working-paper.txt.….saving~`, of 470 MB. It stayed until the paper was next saved there.

### What else I tried, and found right
- **Named lots,** which the first review tried only on examples. 120 random histories had 610 sales that name lots, 208 of them naming a carried one. They had counts, mixed case, slashes in names, decimal ratios and merges back into the first security, and half were newest first. Under oldest-first and named-lot, all 3,220 rows of sales agreed exactly with a model of my own in lot, lines, shares and cost. So did the shares and cost held in each trace's last table, and the screen's cost held at 750 steps.
- **The other screens.** Scrolling fifteen years of gains, and a search with 50 matches. Clicks, pasting, Ctrl-Z and `fg`, paging past a stop, Korean names, and sums in the hundreds of billions.
- **Long dialogs.** A search with 20,000 matches, and a reload with 20,000 bad lines, each took under a second.
- **Options and files.** Options before the history, with `=`, twice, empty and as `-`. A history in another folder or from a pipe. Saving through a link to another file, and a save that runs out of room or is killed, which left the earlier file.
- **Text.** A byte-order mark before a quoted heading or in the middle, CR CR LF, UTF-16, a trailing Ctrl-Z or NULs, a space before a quote, inch marks, and line numbers after blank lines and unusual line breaks in a note. Each was read rightly or refused.
