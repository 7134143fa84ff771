# Notes

## Open questions about the spec
- **Which average?** Countries differ. Here it's one moving pool for each security: a sale takes the same fraction of every lot's shares and cost, so that its cost can still be traced to purchases. No wash-sale, same-day or 30-day rule is applied, and gains aren't classed as short or long term.
- **What does named-lot do with a sale that names no lots?** It takes the oldest first, and says so on the screen and in the paper.
- **What if a sale names a lot that can't supply it?** That counts as selling shares that aren't held, so the replay stops there for all three methods.
- **What becomes of a fraction of a share after a split?** It's kept, to six places. Cash paid for it has to be entered as a sale.

## Rules that must always hold
1. Cost assigned to sales plus cost still held equals cost paid, to the cent, under every method.
2. A split changes share counts, and never what a lot cost.
3. A sale of more shares than are held stops the replay at that entry. Nothing from it or after it is counted.
4. Every gain is traced to purchases: the parts of a sale add up to its shares, its proceeds and its cost, and no lot gives more than it has.
5. The methods differ only in which cost goes to which sale. They always agree on the shares held and the cost paid, and the program never picks one for me.
6. My history is never changed, and a line of it that can't be understood is never skipped or guessed at.
