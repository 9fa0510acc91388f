# The Invisible Mend

A terminal game of inspecting secondhand tweed. You're offered a bundle of five old cloths, and have three minutes with each. From afar a flaw is only a shimmer, or a still line of the wrong color. Zoom in until you can follow each thread over and under, mark what you find, and make one offer.

    stet build
    tmp/main
    tmp/main --seed 2    # the same bundle every time

It's best on a terminal of at least 80 by 24 with 24-bit color. With 256 colors the distant views are gray. With fewer, the cloth is drawn in shaded blocks, and the fainter flaws are very hard to find.

## How to play
| Key | What it does |
|-|-|
| Arrows, or `h` `j` `k` `l` | Move, and with Shift, move faster |
| `+` `-` | Zoom, through five levels |
| `1` `2` `3` | Mark a loom fault, wear or a mend |
| `x` | Erase the mark at the cursor |
| Tab | Go to your next mark, or after the deal, to the next flaw |
| `o` | Make an offer, or pass |
| `n` | After the deal, take the next cloth |
| `?` | Open the guide, which has a specimen of each flaw |
| `q` | Quit |

A sound length resells for £200, and each flaw takes something off.

| Kind | Costs | How to tell |
|-|-|-|
| Loom fault: a misthreaded end, a stray end or a mispick | £25 | It runs along one sound thread, from edge to edge |
| Wear: a threadbare patch, a moth hole or a snag | £35 | Threads are thin and pale, or gone |
| Mend: a darn, an inset or an invisible mend | £10 | It's a neat square of new yarn, with a clear twist |

A stray end never shimmers. From afar it's a still line of the wrong color, so look for lines too. Slubs, the thick places in the yarn, shimmer too, but they aren't flaws.

The seller takes each cloth to be sound, and wants 55% to 85% of its worth, according to her mood. She allows for each flaw that you name rightly, and adds £10 for each wrong mark. Your profit is what the cloth is really worth, less what you paid.

## What's proved
- A misthreaded end follows its wrong shaft along the cloth's whole length, except where another flaw meets it.
- A mend changes no crossing outside its patch, and every crossing that no listed flaw covers is just as the draft says.
- Each listed flaw changes what shows at a crossing that no other flaw covers: which thread is on top, or its dye or condition. That's checked whenever a flaw is added, and one that wouldn't show is left out.
- A cloth's value is £200, less the costs above for its listed flaws. Marks, offers and the clock don't change the cloth.
- The seller accepts an offer exactly when it reaches her lowest price. You pay what you offered, or nothing if she refuses or you pass, and a deal is final.
- Adding a right mark to those that you have never raises her lowest price. If you name every flaw and nothing else, that price is below the value of any cloth that's worth something.
- A cloth's clock never shows more than three minutes or gains time, and once it has run out, the marks can't change.

## What's only tested
- The picture: that a distant pixel is the average of its crossings, that the right thread is on top up close, and that each flaw shows at every zoom with 24-bit color. The code that draws the cloth is given only its crossings.
- The signs from afar: that wear and mends shimmer, that a stray end shows as a line, and that sound cloth with no slub stays still. That each misthreaded end and mispick shimmers is also checked on every cloth as it's dealt, and a cloth that fails is given another history.
- Dealing: that each flaw finds room, and that every cloth is worth something.
- Which kind each flaw is, which flaw a mark counts for, and which nearby marks a new one replaces.
- The screens and their keys: that the clock runs just while the cloth is in view, that the ledger adds up, and that no words give a flaw away before the deal.

Indexes and arithmetic that the compiler can't prove safe are checked at run time.

## The code
| In src/ | What it has |
|-|-|
| grid, yarn, draft, tweeds | Threads, crossings, and the patterns that they're woven in |
| cause, flaw, cloth, history | What can go wrong, the rules that every cloth keeps, and the dealing of flaws |
| fabric, zoom, picture, sheen, shimmer | The crossings, how they look from each distance, and whether a fault shimmers |
| appraisal, seller, lot, bundle | Marks, value, haggling and the clock |
| app, guide, review | The state of the interface, and what it explains |
| view, the other views, paint, cells | The screens and their keys |
