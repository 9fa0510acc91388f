# Notes

## Open questions about the spec
- How much must wear or a mend shimmer? The exact measure below was given only for misthreaded ends and mispicks. A patch has a ragged edge, so here one of its pixels has to meet it, and not half of them.
- Is a mark that replaces another "one more" under rule 5? Here it isn't. Where two flaws meet, a right mark within three threads of a right mark for the other flaw replaces it, and the price can rise. Sparing just the marks that are right would break rule 7.

## Rules that must always hold
1. Zooming never changes the cloth. What I see from afar is made from the same crossings that I see up close, and from nothing else.
2. A misthreaded loom shows along that thread's whole length, and a mend stays within its patch.
3. Every flaw that I'm scored on changes a crossing that I can see, and the cloth has no damage that isn't scored.
4. A cloth's value follows only from its actual flaws. My marks, my offer and the clock don't change it.
5. I pay only what I offered, once, and only if I get the cloth. One more right mark never raises the price.
6. I get my three minutes with each cloth, and no more.
7. Until I've made my offer, only the cloth itself tells me what's wrong with it.
8. Every flaw that I'm scored on gives me a sign from afar: a shimmer, or for a stray end, a line.

## Other rules that a player would notice
- The warp runs from left to right. A cloth has 144 ends and 288 picks.
- A cloth has up to five flaws, each with a different cause, and may have none. The first of a bundle has at least two. No two cloths in a bundle share a pattern or a colorway.
- Every misthreaded end and mispick shimmers: from afar, with 24-bit color, over one pass of the light, at least half of the pixels that it runs through rise and fall in lightness by 4 or more. Lightness is 30% of red, 59% of green and 11% of blue, from 0 to 255. One that wouldn't shimmer is never dealt.
- Wear and mends have at least one pixel that rises and falls as much. A stray end makes at least half of its pixels lighter or darker than sound cloth's by 4 or more.
- Sound cloth with no slub stays still.
- At the two closest zooms, a line names the dyes of the two threads at the cursor, and which is on top. That counts as the cloth itself under rule 7. It says nothing of their condition.
- A mark counts for any flaw of its kind within three threads, at any zoom. A flaw counts once however often it's marked, though the estimate counts every mark.
- A mark of the wrong kind earns nothing, and costs the same as one on sound cloth.
- A new mark replaces any within three threads of it, and `x` erases that far.
- The clock runs only while the cloth is on the screen. It stops for the guide, the offer, the question about quitting and Ctrl-Z.
- When the time is up, the player can still make an offer or pass. The offer waits for `o`, so that a late mark isn't taken as a digit. After the deal she can look for as long as she likes.
- An offer is from £1 to £999. There's no purse, so the profit can be negative.
- A bundle's number always deals the same cloths, flaws and sellers, from one version to the next. Dealing depends on the dyes' colors and on the gloss, so a change to those has to keep it so.
- Enter at the ledger deals the bundle with the next number. Nothing is saved, and quitting prints the profit and the bundle's number.
