# Notes

## Open questions about the spec
- **Does rule 10 give way to the rule that i, I, ı and İ are one letter?** I've taken it that it does, since it was the old gain on Şişe and ŞİŞE that was wrong. So a history whose names differ only in those letters can give new figures. It's now refused if it has two such lots in one security, or merges Yapı into YAPI.

## Rules that must always hold
1. Cost assigned to sales plus cost still held equals cost paid, to the cent, under every method. For one security, that counts what was carried in and out. Carried cost is never counted as paid a second time.
2. A split changes share counts, and never what a lot cost.
3. A sale of more shares than are held stops the replay at that entry. Nothing from it or after it is counted.
4. Every gain is traced to purchases: the parts of a sale add up to its shares, its proceeds and its cost, and no lot gives more than it has.
5. The methods differ only in which cost goes to which sale. They always agree on the shares held of every security and on the cost paid, and the program never picks one for me.
6. My history is never changed, and a line of it that can't be understood is never skipped or guessed at.
7. A split that resizes none of my shares, or repeats another, never passes without my being told. Whichever I save, I'm told of a split, merge or spin-off that changed nothing.
8. A history in date order that covers more than one day gives the same lots, gains and stop when its rows are exactly reversed. Only the line numbers differ.
9. A merger or spin-off never makes or loses a cent. Under each method, a purchase's cost equals what it gave to sales plus what it still holds, across all securities.
10. A history that opened before there were mergers and spin-offs gives the same figures as it did, unless two of its names differ only in i, I, ı and İ.
11. Under each method, the gains in the sales file add up to the program's own totals for each tax year and security, to the cent.
12. If the replay has a stop, no sales are saved, and an earlier sales file is left as it was.
13. A paper or a sales file is saved only from what the history's file holds at that moment, unless it's a pipe.
14. At 80 by 24 or larger, scrolling either way brings every lot into view, and no share count reads as another number.

## Other rules
- Average-cost is one moving pool for each security: a sale takes the same fraction of every lot's shares and cost, so that its cost can still be traced to purchases. No wash-sale, same-day or 30-day rule is applied, and gains aren't classed as short or long term.
- Under named-lot, a sale that names no lots takes the oldest, and the screen and the paper say so.
- A named lot that can't supply a sale stops all three methods, even if the shares are held in other lots. The history contradicts itself there, and I want to resolve that before I trust any column.
- Shares are kept to six places, and a split's rounding carries on. So 100 shares that split 4 for 3 and then 3 for 1 are 399.999999, and a sale of 400 stops the replay. Cash paid for a fraction has to be entered as a sale.
- A purchase under a mistyped name opens a holding of its own, since nothing can tell it from a real one.
- Each step replays its security from the start. That's fast enough, though it can be felt with thousands of entries in one security.
- A stop ends the replay for every security. The earlier entries can still be stepped through, and a paper can be written, which is marked as incomplete.
- Entries are sorted by date. The screen and the paper say when a file was sorted, and when it was taken as newest first.
- A history with any bad line isn't opened: the bad lines are listed, and the exit code is 1. They're in the file's order, each with the first thing that's wrong with it. A bad heading is listed alone, and a lot name isn't counted as taken by a line that's bad. An unknown or repeated column, a row with more or fewer cells than the heading, a cell that doesn't belong to its action, and a file with no entries are all refused. Blank rows and empty columns are ignored.
- A split, merge or spin-off of a security that no line buys is a bad line, and the message names the security. One that some line has under `into` counts as bought. The line isn't listed while another bad line may be the purchase: one that has "buy", "merge" or "spinoff" and that name among its cells, or one whose cells are hidden by stray quotes.
- A split with the same security, day and ratio as one on an earlier line is a bad line, and the message gives the first line that has it. Equal ratios are the same, however they're written. Splits of one day with different ratios are all replayed, and so are equal splits on different days.
- A merge or spin-off with the same action, security, `into` and day as an earlier line is a bad line, whatever its figures, and the message gives the first line that has it. So is one into its own security.
- A split that resizes nothing is replayed, and doesn't make the paper incomplete. Either no share is held at that moment, or its ratio is 1 for 1 or is lost in the rounding. The screen says which at that entry, and the paper lists each one that was replayed, with its line, above the gains.
- A merge or spin-off when no shares are held changes nothing, and is told as such a split is. Even cost that rounding has left without shares stays where it is. A merge at 1 for 1 gets no warning.
- Neither a merge nor a spin-off is a sale. Under each method, every lot that's held gives a lot of `into`, with its purchase's date and line. It takes its place in the order of the purchases, and two lots of one purchase become one. The new shares are rounded as a split's are. A spin-off's cost is rounded lot by lot, or once for the average-cost pool.
- Away from the security that it was bought in, a lot is called as in `ACME/bonus`, however many securities it has passed through. Back in that one, it's `bonus` again. If that would give a security two lots of one name, the entry that brings the second is a bad line. Names are checked before the replay, so that holds even for a lot that has been sold. A sale can't name a carried lot if the security that it was bought in has ; or = in its name.
- A gain belongs to the security that was sold, wherever its lots were bought.
- At a merge or spin-off, the screen shows the security that the lots leave. Its foot has a row for cost carried in or out once there is some. The paper has those columns only where a merge or spin-off was replayed.
- A quoted cell may have several lines, unless they look like rows: four commas or more, with a date or an action alone between two of them. Such a cell is refused, since two stray quotes can hide a row that way. "merge" and "spinoff" count as actions there only in a file that has an `into` column.
- A number may have commas between its thousands, but no sign or currency symbol. One with too many decimal places is refused, and never rounded. A percent has no % after it. A fee may be more than a sale's price.
- Invisible characters such as a zero-width space are left out of the names of securities and lots. Two lots of one security can't share a name. A security is shown as it's spelled in its top row, or in its bottom row if the file is newest first, whether under `security` or `into`. A day's unnamed purchases are numbered in the order of the replay: the second is called 2024-03-31#2, and so on.
- A sale's proceeds are shared among its lots by their shares.
- If rounding leaves a lot with cost but no shares, it keeps that cost. Oldest-first and named-lot assign it to the security's next sale, and average-cost leaves it in the pool.
- A holding of more than about nine trillion shares stops the replay, and a file whose amounts add up to more than about 92 quadrillion is refused, since neither can be counted exactly. Nor can a ratio with six decimal places on one side and more than nine trillion on the other, or the like, so that's a bad line.
- `f` lists every sale and total that gives the figure. If there are fewer than five, the nearest gains make up the list.
- On the screen, long names wrap. A note or a row of the history list is cut after two rows, and the title line is cut to fit, starting with the file's name. A sum or a share count in the billions may wrap, and one in the trillions may be cut, which is marked with an ellipsis. The entry that's selected is given in full below the list, if the screen has room, and the paper cuts nothing.
- The lots always have three rows or more. On a crowded screen the list of entries gives up rows for them, and then the selected entry's description is cut. `d`, `u` and the wheel move the lots by three rows, or by less if fewer than five are showing.
- On a screen of 80 columns or more, a share count under a billion is whole on one row, or is cut to two places and marked with ~. At a split, the old count and the new may get a row each. If gains in the billions leave the list of entries no room even for the short form, the count there is only an ellipsis. The paper always has it in full.
- The notice that the paper or the sales file was written, or the history reloaded, stays until the next key.
- A change to the history is told in place of a stop, and before the question about replacing a paper. One that comes while a long file is being worked out stops that save too. `r`, `s` and `w` work while the message is up. A history from a socket or a terminal counts as a pipe, and a pipe that has taken a file's place as a file that can't be read.
- The paper gives the SHA-256 of the history's file. It replaces an existing file only after asking, even one that appeared while it was being written.
- The sales file replaces any file without asking, except the history itself, which is refused under any name. A save that fails leaves the earlier file.
- `s` asks for the method even if the replay has a stop, and then says why nothing was saved.
- Names go into the sales file as the paper has them, with no guard against a spreadsheet, and it has no byte-order mark.
- The sales file's lines end in LF. A lot that gives a sale cost but no shares has a row, as it does in the paper.
