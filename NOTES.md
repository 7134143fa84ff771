# Notes

## Rules that must always hold
1. No cent is made or lost. Under every method, cost assigned to sales plus cost still held equals cost paid. Across all securities, that holds for each purchase. For one security, it counts what a merger or a spin-off carried in and out, and carried cost is never counted as paid a second time.
2. A split changes share counts, and never what a lot cost.
3. A sale of more shares than are held stops the replay at that entry, and nothing from it or after it is counted. If the replay has any stop, no sales are saved, and an earlier sales file is left as it was.
4. Every gain is traced to purchases: the parts of a sale add up to its shares, its proceeds and its cost, and no lot gives more than it has.
5. The methods differ only in which cost goes to which sale. They always agree on the shares held of every security and on the cost paid, and the program never picks one for me.
6. My history is never changed, and a line of it that can't be understood is never skipped or guessed at.
7. A split that resizes none of my shares, or repeats another, never passes without my being told. Whichever I save, I'm told of a split, merge or spin-off that changed nothing.
8. A history in date order that covers more than one day gives the same lots, gains and stop when its rows are exactly reversed. Only the line numbers differ.
9. Under each method, the gains in the sales file add up to the program's own totals for each tax year and security, to the cent.
10. A paper or a sales file is saved only from what the history's file holds at that moment, unless it's a pipe.
11. At 80 by 24 or larger, scrolling either way brings every lot into view, and no share count reads as another number.

## Other rules

### Reading a history
- Bad lines are listed in the file's order, each with the first thing that's wrong with it. A bad heading is listed alone, and a lot name isn't counted as taken by a line that's bad.
- An unknown or repeated column, a row with more or fewer cells than the heading, a cell that doesn't belong to its action, and a file with no entries are all refused. Blank rows and empty columns are ignored.
- A number may have commas between its thousands, but no sign or currency symbol. One with too many decimal places is refused, and never rounded. A percent has no % after it. A fee may be more than a sale's price.
- A quoted cell may have several lines, unless they look like rows: four commas or more, with a date or an action alone between two of them. Such a cell is refused, since two stray quotes can hide a row that way. "merge" and "spinoff" count as actions there only in a file that has an `into` column.
- The message for a split, merge or spin-off of a security that no line buys names the security. That line isn't listed while another bad line may be the purchase: one that has "buy", "merge" or "spinoff" and that name among its cells, or one whose cells are hidden by stray quotes.
- The message for a repeated split, merge or spin-off gives the first line that has it. Equal ratios make two splits the same, however they're written. A merge or a spin-off is a repeat whatever its figures.
- A merge or a spin-off into its own security is a bad line.
- A holding of more than about nine trillion shares stops the replay, and a file whose amounts add up to more than about 92 quadrillion is refused, since neither can be counted exactly. Nor can a ratio with six decimal places on one side and more than nine trillion on the other, or the like, so that's a bad line.
- The screen and the paper say when a file had to be sorted by date.

### Names
- Invisible characters such as a zero-width space are left out of the names of securities and lots.
- A security is shown as it's spelled in its top row, or in its bottom row if the file is newest first, whether under `security` or `into`.
- A day's unnamed purchases are numbered in the order of the replay: the second is called 2024-03-31#2, and so on.
- A carried lot is called after the security that it was bought in, however many others it has passed through. Back in that one, `ACME/bonus` is `bonus` again. A sale can't name a carried lot if the security that it was bought in has ; or = in its name.
- Two lots of one security can't share a name, and the entry that brings the second is the bad line. Names are checked before the replay, so that holds even for a lot that has been sold.

### The replay
- Average-cost is one moving pool for each security. No wash-sale, same-day or 30-day rule is applied, and gains aren't classed as short or long term.
- When a sale names no lots, the screen and the paper say that named-lot took the oldest.
- A named lot that can't supply a sale stops all three methods, even if the shares are held in other lots. The history contradicts itself there, and I want to resolve that before I trust any column.
- A stop ends the replay for every security. The earlier entries can still be stepped through, and a paper can be written, which is marked as incomplete.
- Shares are kept to six places, and a split's rounding carries on. So 100 shares that split 4 for 3 and then 3 for 1 are 399.999999, and a sale of 400 stops the replay.
- If rounding leaves a lot with cost but no shares, it keeps that cost. Oldest-first and named-lot assign it to the security's next sale, and average-cost leaves it in the pool. A merge or a spin-off when no shares are held leaves it where it is.
- A split resizes nothing if no share is held at that moment, or if its ratio is 1 for 1 or is lost in the rounding, and the screen says which. An entry that changed nothing doesn't make the paper incomplete. A merge at 1 for 1 gets no warning.
- A gain belongs to the security that was sold, wherever its lots were bought.

### The screen
- At a merge or a spin-off, the screen shows the security that the lots leave. Its foot has a row for cost carried in or out once there is some.
- `f` lists every sale and total that gives the figure. If there are fewer than five, the nearest gains make up the list.
- A note or a row of the list of entries is cut after two rows, and the title line is cut to fit, starting with the file's name. A sum or a share count in the billions may wrap, and one in the trillions may be cut, which is marked with an ellipsis. The entry that's selected is given in full below the list, if the screen has room, and the paper cuts nothing.
- The lots always have three rows or more. On a crowded screen the list of entries gives up rows for them, and then the selected entry's description is cut. `d`, `u` and the wheel move the lots by three rows, or by less if fewer than five are showing.
- On a screen of 80 columns or more, a share count under a billion is whole on one row, or is cut to two places and marked with ~. At a split, the old count and the new may get a row each. If gains in the billions leave the list of entries no room even for the short form, the count there is only an ellipsis.
- The notice that the paper or the sales file was written, or the history reloaded, stays until the next key.
- A reload that fails leaves the screen as it was. `r`, `s` and `w` do nothing until Escape closes its message.

### Saving
- A change to the history is told in place of a stop, and before the question about replacing a paper. `r`, `s` and `w` work while that message is up. A history from a socket or a terminal counts as a pipe, and a pipe that has taken a file's place as a file that can't be read.
- The paper gives the SHA-256 of the history's file. It asks before it replaces even a file that appeared while it was being written.
- The paper's reconciliation has the columns of carried cost if any merge or spin-off was replayed. The last table of a trace has them only if one was replayed from or into that security.
- `s` asks for the method even if the replay has a stop, and then says why nothing was saved.
- The sales file has no byte-order mark, and its lines end in LF. A lot that gives a sale cost but no shares has a row, as it does in the paper.
- The history is refused as the place to save under any of its names, such as a link to it.
