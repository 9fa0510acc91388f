# Notes

## Open questions about the spec
None.

## Rules that must always hold
1. Zooming never changes the cloth. What I see from afar is made from the same crossings that I see up close, and from nothing else.
2. A misthreaded loom shows along that thread's whole length, and a mend stays within its patch.
3. Every flaw that I'm scored on changes a crossing that I can see, and the cloth has no damage that isn't scored.
4. A cloth's value follows only from its actual flaws. My marks, my offer and the clock don't change it.
5. I pay only what I offered, once, and only if I get the cloth. One more right mark never raises the price. A mark that replaces another is a changed mark, and isn't "one more".
6. I get my three minutes with each cloth, and no more.
7. Until I've made my offer, only the cloth itself tells me what's wrong with it.
8. On a terminal of 256 colors or more, every flaw that I'm scored on gives me a sign from afar: a shimmer, or for a stray end, a line. That's promised only on cloth that I haven't drawn over.
9. From afar, a mark of the right kind on any pixel that a flaw makes shimmer names that flaw, wherever in the pixel the cursor is.
10. The line under the cloth says that threads are gone exactly where the picture shows none.
11. A piece earns its fee exactly when I bought its cloth and no flaw has changed a crossing inside it. No order pays twice in a bundle.
12. Until the deal, only the cloth itself tells me whether a piece is clean, or whether one could fit.
13. I can never beat the ledger's perfect figure, and perfect play reaches it.
14. My cloth in the guide shows the same crossings, drawn the same way, as it does under the glass at the table. With few colors, it may pair the same pixels into other characters.
15. Comparing never changes my cursor, zoom, marks or chalk.
16. I offer exactly the whole pounds that the field shows. Pence never join them, and old digits join new ones only if I'm editing the old amount.
17. Moving the cursor or zooming never loses my place in Tab's tour.
18. The keypad's Enter does just what the main one does.

## Other rules that a player would notice
- The warp runs from left to right. A cloth has 144 ends and 288 picks.
- A cloth has up to five flaws, each with a different cause, and may have none. The first of a bundle has at least two. No two cloths in a bundle share a pattern or a colorway.
- Every misthreaded end and mispick shimmers: from afar, with 24-bit color, over one pass of the light, at least half of the pixels that it runs through rise and fall in lightness by 4 or more. Lightness is 30% of red, 59% of green and 11% of blue, from 0 to 255. One that wouldn't shimmer is never dealt.
- For wear or a mend, one pixel that rises and falls as much is enough, and each has one. A stray end makes at least half of its pixels lighter or darker than sound cloth's by 4 or more.
- Sound cloth with no slub stays still.
- At the two closest zooms, a line names the dyes of the two threads at the cursor, and says which is on top, or that both are gone. That counts as the cloth itself under rule 7. It says nothing of thin, thick or new yarn.
- A mark counts for every flaw of its kind within five threads, at any zoom, and the remarks after the deal reach as far. A flaw counts once however often it's marked, though the estimate counts every mark.
- Where two flaws are within reach of the cursor, the remark is about the one whose middle is nearer.
- A mark of the wrong kind earns nothing, and costs the same as one on sound cloth.
- A new mark replaces any within three threads of it, and `x` erases that far, so marks on neighboring pixels from afar can both stay. Two that share a character there show as one.
- Tab passes over a stop only if the cursor is on its very crossing, at any zoom. If that's the only stop, the cursor stays, and it counts as visited.
- Chalking leaves the cursor where it is, even if the piece slides.
- A piece's outline is a solid pink line on the pixels next to the piece. The cursor, the marks and a flaw's dotted outline are drawn over it.
- With fewer than 256 colors, a piece's outline is drawn in lines, and a flaw's in plus signs. It takes the nearest characters that hold none of the piece, so its top or bottom may stand one pixel clear.
- Where the cloth is larger than the window, the view goes two pixels past its edges, so that an outline there shows. Where the cloth only just fits, as it does from afar at 80 by 24, the whole cloth comes first, and a side of the outline that's beyond its edge may be out of sight.
- After the deal, what became of the piece is said from afar only, beside the zoom's name. If several flaws spoil it, the first in Tab's order is named.
- The page on orders is the guide's last.
- The player's cloth stays up as the guide's pages turn. The first page and the page on orders never show it, and `c` does nothing there. The guide opens at the page where it was left, even in the next bundle, but always without her cloth.
- The guide's warnings of a poor terminal are on its first page alone, and follow the window as it's resized. Both can be read in full down to 50 by 12, where other text gives way. At 80 by 24, none of the page's words do.
- The clock runs only while the cloth is on the screen. It stops for the offer, the question about quitting, Ctrl-Z and any page of the guide that isn't showing the player's cloth.
- While the clock runs in the guide, it's shown in the top right corner. If it runs out there, the guide closes, and the time is up just as at the table.
- When the time is up, the player can still make an offer or pass. The offer waits for `o`, so that a late mark isn't taken as a digit. After the deal she can look for as long as she likes.
- There's no purse, so the profit can be negative.
- A line feed counts as Enter, and so does Ctrl-J, which sends one.
- Alt-Backspace is read as Esc and then Backspace, so it leaves the offer.
- A bundle's number always deals the same cloths, flaws and sellers, from one version to the next. Dealing depends on the dyes' colors and on the gloss, so a change to those has to keep it so.
- At a profit of exactly £0, the ledger says "You go home with what you came with."
- Enter at the ledger deals the bundle with the next number. Nothing is saved, and quitting prints the profit, with the pieces, and the bundle's number.
