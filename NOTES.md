# Notes

## Open questions about the spec
- The spec says that a cloth's value follows only from its flaws. That's taken strictly: every sound length is worth the same, whatever its pattern or colors.
- It doesn't say how an offer is answered. Here the seller has a lowest price, which comes down for each flaw that the player names rightly, and she hears one offer for each cloth.
- "A few minutes" is three, and a bundle is five cloths.

## Rules that must always hold
1. Zooming never changes the cloth. What I see from afar is made of the crossings that I see up close.
2. A misthreaded loom shows along that thread's whole length, and a mend stays within its patch.
3. Every flaw that I'm scored on changes a crossing that I can see, and the cloth has no damage that isn't scored.
4. A cloth's value follows only from its actual flaws. My marks, my offer and the clock don't change it.
5. I pay only what I offered, once, and only if I get the cloth. Naming a flaw rightly never costs me.
6. I get my three minutes with each cloth, and no more.
7. Until I've made my offer, only the cloth itself tells me what's wrong with it.
