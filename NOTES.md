# Notes

## Open questions about the spec
None.

## Rules that must always hold
1. Every view of my cloth, at any zoom or in the guide, is made from the same crossings and from nothing else. The guide draws them as the table does under the glass, though with few colors it may pair the same pixels into other characters.
2. A misthreaded loom shows along that thread's whole length, and a mend stays within its patch.
3. Every flaw that I'm scored on changes a crossing that I can see, and the cloth has no damage that isn't scored.
4. On a terminal of 256 colors or more, every flaw that I'm scored on gives me a sign from afar: a shimmer, or for a stray end, a line. That's promised only on cloth that I haven't drawn over.
5. From afar, a mark of the right kind on any pixel that a flaw makes shimmer names that flaw, wherever in the pixel the cursor is.
6. The line under the cloth says that threads are gone exactly where the picture shows none.
7. Until the deal, only the cloth itself tells me what's wrong with it, whether a piece is clean, or whether one could fit.
8. I get my three minutes with each cloth, and no more.
9. A cloth's value follows only from its actual flaws. My marks, my offer and the clock don't change it.
10. One more right mark never raises the price. A mark that replaces another is a changed mark, and isn't "one more".
11. I offer exactly the whole pounds that the field shows, and pay only that, once, and only if I get the cloth. Pence never join the pounds, and old digits join new ones only if I'm editing the old amount.
12. A piece earns its fee exactly when I bought its cloth and no flaw has changed a crossing inside it. No order pays twice in a bundle.
13. I can never beat the ledger's perfect figure, and perfect play reaches it.
14. Comparing never changes my cursor, zoom, marks or chalk.
15. Moving the cursor or zooming never loses my place in Tab's tour.
16. The keypad's Enter does just what the main one does. So does a line feed, and Ctrl-J, which sends one.

## Other rules that a player would notice
Dealing:
- The warp runs from left to right. A cloth has 144 ends and 288 picks.
- Each of a cloth's flaws has a different cause, and the first cloth of a bundle has at least two. No two cloths in a bundle share a pattern or a colorway.
- A bundle's number deals the same cloths, flaws and sellers from one version to the next. Dealing depends on the dyes' colors and on the gloss, so a change to those has to keep it so.

The signs from afar, with 24-bit color:
- A pixel shimmers if its lightness rises and falls by 4 or more over one pass of the light. Lightness is 30% of red, 59% of green and 11% of blue, from 0 to 255.
- At least half of the pixels that a misthreaded end or a mispick runs through shimmer, and at least one pixel of any wear or mend does. Sound cloth with no slub stays still.
- A stray end makes at least half of its pixels lighter or darker than sound cloth's by 4 or more.

The table:
- At the two closest zooms, a line names the dyes of the two threads at the cursor, and says which is on top, or that both are gone. That counts as the cloth itself under rule 7. It says nothing of thin, thick or new yarn.
- The seller allows for a flaw once however often it's marked, though the estimate counts every mark.
- Tab passes over a stop only if the cursor is on its very crossing, at any zoom. If that's the only stop, the cursor stays, and it counts as visited.
- Chalking leaves the cursor where it is, even if the piece slides.
- A piece's outline is pink, on the pixels next to the piece. The cursor, the marks and a flaw's dotted outline are drawn over it.
- With fewer than 256 colors, a piece's outline is drawn in lines, and a flaw's in plus signs. It takes the nearest characters that hold none of the piece, so its top or bottom may stand one pixel clear.
- Where the cloth is larger than the window, the view goes two pixels past its edges, so that an outline there shows. Where the cloth only just fits, as it does from afar at 80 by 24, the whole cloth comes first, and a side of the outline that's beyond its edge may be out of sight.

The clock:
- It's red for the last 20 seconds. It stops for the offer, the question about quitting and Ctrl-Z.
- While it runs in the guide, it's shown in the top right corner. If it runs out there, the guide closes, and the time is up just as at the table.
- When the time is up, the offer waits for `o`, so that a late mark isn't taken as a digit.

The guide:
- It opens at the page where it was left, even in the next bundle. The page on orders is its last. That page and the first never show the player's cloth, and `c` does nothing there, but a cloth that was up is back on the next specimen's page.
- Its warnings of a poor terminal are on its first page alone, and follow the window as it's resized. Both can be read in full down to 50 by 12, where other text gives way. At 80 by 24, none of the page's words do.

After the deal:
- The remarks on flaws reach as far as a mark does. Where two flaws are within reach of the cursor, the remark is about the one whose middle is nearer.
- What became of the piece is said from afar only, beside the zoom's name. If several flaws spoil it, the first in Tab's order is named.
- There's no purse, so the profit can be negative. At exactly £0, the ledger says "You go home with what you came with."
- Enter at the ledger deals the bundle with the next number, and 0 follows 4294967295. Nothing is saved, and quitting prints the profit, with the pieces, and the bundle's number.
