# Notes

## Open questions about the spec
- The spec says that a cloth's value follows only from its flaws. That's taken strictly: every sound length is worth the same, whatever its pattern or colors.
- It doesn't say how an offer is answered. Here the seller has a lowest price, which comes down for each flaw that the player names rightly, and she hears one offer for each cloth.
- "A few minutes" is three, and a bundle is five cloths.

## Rules that must always hold
1. Zooming never changes the cloth. What I see from afar is made of the crossings that I see up close.
2. A misthreaded loom shows along that thread's whole length, and a mend stays within its patch.
3. Every flaw that I'm scored on changes a crossing that I can see, and the cloth has no damage that isn't scored.
4. A cloth's value follows only from its actual flaws. My marks, my offer and the clock don't change it.
5. I pay only what I offered, once, and only if I get the cloth. One more right mark never raises the price.
6. I get my three minutes with each cloth, and no more.
7. Until I've made my offer, only the cloth itself tells me what's wrong with it.

## Other rules that a player would notice
- The warp runs from left to right. A cloth has 144 ends and 288 picks.
- A cloth has up to five flaws, each with a different cause, and may have none. The first of a bundle has at least two. No two cloths in a bundle share a pattern or a colorway.
- A mark counts for any flaw of its kind within three threads, at any zoom. A flaw counts once however often it's marked, though the estimate counts every mark.
- A mark of the wrong kind earns nothing, and costs the same as one on sound cloth.
- A new mark replaces any within three threads of it, and `x` erases that far.
- The clock runs only while the cloth is on the screen. It stops for the guide, the offer, the question about quitting and Ctrl-Z.
- When the time is up, the player can still make an offer or pass. After the deal she can look for as long as she likes.
- An offer is from £1 to £999. There's no purse, so the profit can be negative.
- Enter at the ledger deals the bundle with the next number. Nothing is saved, and quitting prints the profit and the bundle's number.
