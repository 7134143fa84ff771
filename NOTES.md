# Notes

## Open questions about the spec
- **What should a split of 1 for 1 do?** It resizes none of the shares that are held, so by rule 7 it gets a warning, as a split of no shares does. So does a ratio that's lost in the rounding. The alternative is to refuse 1 for 1 as a bad line.
- **Is the same split on two nearby days a repeat?** Two statements may date one split differently, such as by its record day and its first day of trading. Only a repeat on the same day is refused, so both are applied with no warning, and later gains are wrong. The alternative is to warn of equal ratios within some number of days.

## Rules that must always hold
1. Cost assigned to sales plus cost still held equals cost paid, to the cent, under every method.
2. A split changes share counts, and never what a lot cost.
3. A sale of more shares than are held stops the replay at that entry. Nothing from it or after it is counted.
4. Every gain is traced to purchases: the parts of a sale add up to its shares, its proceeds and its cost, and no lot gives more than it has.
5. The methods differ only in which cost goes to which sale. They always agree on the shares held and the cost paid, and the program never picks one for me.
6. My history is never changed, and a line of it that can't be understood is never skipped or guessed at.
7. A split that resizes none of my shares, or repeats another, never passes without my being told.
8. A history in date order that covers more than one day gives the same lots, gains and stop when its rows are exactly reversed. Only the line numbers differ.

## Other rules
- Average-cost is one moving pool for each security: a sale takes the same fraction of every lot's shares and cost, so that its cost can still be traced to purchases. No wash-sale, same-day or 30-day rule is applied, and gains aren't classed as short or long term.
- Under named-lot, a sale that names no lots takes the oldest, and the screen and the paper say so.
- A named lot that can't supply a sale stops all three methods, even if the shares are held in other lots. The history contradicts itself there, and I want to resolve that before I trust any column.
- Shares are kept to six places, and a split's rounding carries on. So 100 shares that split 4 for 3 and then 3 for 1 are 399.999999, and a sale of 400 stops the replay. Cash paid for a fraction has to be entered as a sale.
- A purchase under a mistyped name opens a holding of its own, since nothing can tell it from a real one.
- Each step replays its security from the start. That's fast enough, though it can be felt with thousands of entries in one security.
- A stop ends the replay for every security. The earlier entries can still be stepped through, and a paper can be written, which is marked as incomplete.
- Entries are sorted by date. The screen and the paper say when a file was sorted, and when it was taken as newest first.
- A history with any bad line isn't opened: the bad lines are listed, and the exit code is 1. They're in the file's order, each with the first thing that's wrong with it. A bad heading is listed alone, and a lot name isn't counted as taken by a line that's bad. An unknown or repeated column, a row with more or fewer cells than the heading, a cell that doesn't belong to its action, and a file with no entries are all refused. Blank rows and empty columns are ignored.
- A split of a security that no line buys is a bad line, and the message names the security. It isn't listed while another bad line may be the purchase: one that has "buy" and that name among its cells, or one whose cells are hidden by stray quotes.
- A split with the same security, day and ratio as one on an earlier line is a bad line, and the message gives the first line that has it. Equal ratios are the same, however they're written. Splits of one day with different ratios are all replayed.
- A split that resizes nothing is replayed, and doesn't make the paper incomplete. Either no share is held at that moment, or its ratio is 1 for 1 or is lost in the rounding. The screen says which at that entry, and the paper lists each one that was replayed, with its line, above the gains.
- A quoted cell may have several lines, unless they look like rows: four commas or more, with a date or an action alone between two of them. Such a cell is refused, since two stray quotes can hide a row that way.
- A number may have commas between its thousands, but no sign or currency symbol. One with too many decimal places is refused, and never rounded. A fee may be more than a sale's price.
- Names of securities and lots are compared without regard to case, and invisible characters such as a zero-width space are left out of them. Two lots of one security can't share a name. A security is shown as it's spelled in its top row, or in its bottom row if the file is newest first. A day's unnamed purchases are numbered in the order of the replay: the second is called 2024-03-31#2, and so on.
- A sale's proceeds are shared among its lots by their shares.
- If rounding leaves a lot with cost but no shares, it keeps that cost. Oldest-first and named-lot assign it to the security's next sale, and average-cost leaves it in the pool.
- A holding of more than about nine trillion shares stops the replay, and a file whose amounts add up to more than about 92 quadrillion is refused, since neither can be counted exactly.
- `f` lists every sale and total that gives the figure. If there are fewer than five, the nearest gains make up the list.
- On the screen, long names wrap. A note or a row of the history list is cut after two rows, and the title line is cut to fit, starting with the file's name. A figure in the billions may wrap, and one in the trillions may be cut, which is marked with an ellipsis. The entry that's selected is given in full below the list, and the paper cuts nothing.
- On the screen, a share count that doesn't fit is cut to two places and marked with ~. The paper always has it in full.
- The notice that a paper was written, or the history reloaded, stays until the next key.
- The paper describes the history as it was last loaded, and gives that file's SHA-256. It replaces an existing file only after asking, even one that appeared while it was being written.
