# The Invisible Mend

A terminal game of inspecting secondhand tweed. You're offered a bundle of five old cloths, and have three minutes with each. From afar a flaw is only a shimmer, or a still line of the wrong color. Zoom in until you can follow each thread over and under, mark what you find, chalk out a clean piece for the tailor, and make one offer.

    stet build
    tmp/main
    tmp/main --seed 2    # the same bundle every time

It's best with 24-bit color, and with 256 colors the distant views are gray. Below either of these limits the game still plays, but the guide's first page warns you:
- **256 colors.** With fewer, the cloth is drawn in shaded blocks, the fainter flaws are very hard to find, and some give no sign from afar.
- **80 columns by 24 rows.** In a smaller window, amounts and other text may be cut short.

## How to play
| Key | What it does |
|-|-|
| Arrows, or `h` `j` `k` `l` | Move, and with Shift, move faster |
| `+` `-` | Zoom, through five levels |
| `1` `2` `3` | Mark a loom fault, wear or a mend |
| `x` | Erase the mark at the cursor |
| `4` `5` `6` `7` | Chalk out a piece for an open order |
| `0` | Rub the piece out |
| Tab | Go to your next mark, or after the deal, to the next flaw |
| `o` | Make an offer, or pass |
| `n` | After the deal, take the next cloth |
| `?` | Open the guide, which has a specimen of each flaw, and a page on orders |
| `c` | In the guide, hold your cloth up beside a specimen, or put it down |
| `q` | Quit |

A sound length resells for £200, and each flaw takes something off.

| Kind | Costs | How to tell |
|-|-|-|
| Loom fault: a misthreaded end, a stray end or a mispick | £25 | It runs along one sound thread, from edge to edge |
| Wear: a threadbare patch, a moth hole or a snag | £35 | Threads are thin and pale, or gone |
| Mend: a darn, an inset or an invisible mend | £10 | It's a neat square of new yarn, with a clear twist |

A stray end never shimmers. From afar it's a still line of the wrong color, so look for lines too. Slubs, the thick places in the yarn, shimmer too, but they aren't flaws.

The seller takes each cloth to be sound, and wants 55% to 85% of its worth, according to her mood. She allows once for each flaw that you name rightly, and adds £10 for each wrong mark. Your profit is what the cloth is really worth, less what you paid, with the fee or the loss on any piece.

### Tab's tour
Before the deal, the stops are your marks, in the order that you made them, so a mark that replaces another comes last. After it, they're the flaws and then your wrong marks.

Tab goes to the stop after the one that it last took you to, wherever you've moved since, and from the last to the first. If that mark has since been erased or replaced, Tab goes on from where it stood in the order. It passes over a stop that the cursor is already on. The tour starts from the first stop with each new cloth, and again at the deal.

### The offer
Type the amount in whole pounds, from £1 to £999. A leading zero and a fourth digit are ignored. A point or a comma ends the pounds: the field shows a point, and takes nothing more until Backspace removes it. Enter offers the whole pounds, and does nothing if there are none.

Esc lets you look again. When you come back, even after the time is up, the old amount still shows, and Enter offers it. Press Backspace first to edit it. If you type a digit, a point or a comma first, that starts a new amount. Being asked whether to quit, and staying, isn't coming back.

### Comparing
On the guide's pages 2 to 11, `c` puts your cloth in place of the left picture, and `c` again brings the specimen back. It's shown under the glass, centered on the cursor, with no cursor, marks or outlines. It stays up as you turn pages, until you close the guide.

The guide stops the clock, except while it shows your cloth. Before the deal, that counts toward your three minutes.

### Orders
Every bundle starts with four orders open.

| Key | Piece | Picks by ends | Fee |
|-|-|-|-|
| `4` | cap | 96 by 56 | £15 |
| `5` | waistcoat | 144 by 72 | £30 |
| `6` | skirt | 168 by 88 | £50 |
| `7` | jacket | 192 by 96 | £70 |

While you can mark, an open order's key chalks its piece with the top left crossing at the cursor. If it would overhang, it slides left or up to lie on the cloth. It's never turned, and a cloth holds one piece, so a new one replaces the last. Its outline is a solid line just outside it.

If you buy the cloth, the piece is cut. It's spoiled if any flaw, marked or not, has changed a crossing inside it. Mends count, but slubs and the sound corners of a worn patch don't. A clean piece earns its fee, and fills its order for the rest of the bundle. A spoiled one loses as much, and the order stays open. If you pass or she refuses, nothing is cut. The cloth's worth, your estimate and her price leave the piece out.

The ledger's perfect figure includes the most that clean pieces could have earned, with at most one from each cloth and one for each order.

## What's proved
The proofs are about the game's rules, and about actions such as marking, chalking and making an offer. That each key does the right action at the cursor, and that the screens show the right pictures, words and totals, is only tested.

A *crossing* is where two threads meet. A cloth's *draft* is the plan that it's woven from, which has slubs but no flaws.

The cloth:
- A misthreaded end, a stray end and a mispick each run from edge to edge, except where another flaw meets them. A stray end shows wherever it's on top, and the other two show in every repeat of the weave. That they show in every four crossings is only tested.
- A mend changes no crossing outside its patch, and every crossing that no flaw covers is just as the draft says. What wear and mends do inside their patches is only tested.
- Each flaw that you're scored on changes what shows at a crossing that no other flaw covers: which thread is on top, or its dye or condition. That's checked whenever a flaw is added, and one that wouldn't show is left out.
- A bundle has five cloths. Each has at most five flaws, and is worth something.

The picture, in 24-bit color and before it's put on the terminal:
- At the two farthest zooms, each pixel is the average of its crossings as they look in the hand, wherever the light and the window are. The light's share of a crossing's color is always less than 100%. The rest of how a crossing looks in the hand is only tested.
- At the two closest zooms, the middle of each crossing has the color of its upper thread, shaded, unless that thread is gone. Before shading, sound yarn's color is within a tenth of its dye's. The color of slubs, worn yarn and new yarn, and the rest of the square, are only tested.
- At those two zooms, a crossing's square is all bare table just when both of its threads are gone.
- At the closest zoom, each flaw changes at least one pixel from what sound cloth would have. How plainly it shows is only tested.

Money:
- A cloth's value is £200, less the cost of each flaw in the table above. Marks, offers and the clock don't change the cloth.
- A mark names just the flaws of its kind within five threads. A new mark replaces just the marks within three threads, and erasing reaches just as far.
- From afar, if a flaw changes a pixel in any light, a mark of its kind anywhere in that pixel names it.
- A right mark never raises the seller's lowest price, unless it replaces another right mark. If you name every flaw and nothing else, that price is below the value of any cloth that's worth something. Its exact amount is only tested.
- An offer is exactly the whole pounds in the field's text, and none is made if there are none. No digit after a point joins the pounds. Opening the offer keeps the old amount, and then a digit or a point starts a new one, unless Backspace came first.
- The seller accepts an offer exactly when it reaches her lowest price. You pay what you offered, or nothing if she refuses or you pass, and a deal is final. Marking, erasing and the clock never make a deal, and a deal leaves the marks as they were.
- Your profit is the value of the cloths that you bought, less what you paid, with the fee or the loss on each piece that was cut. Taking the next cloth loses none from the bundle, and repeats none. That the total counts every cloth so far is only tested.
- A loss and a profit of £0 each get their own remark, and no gain gets either. Which remark a gain gets is only tested.

Orders:
- A piece lies on the cloth. It starts at the cursor, or has slid just far enough to fit. The orders' sizes and fees are only tested.
- Chalking an open order puts its piece on the cloth, until the deal or the end of the time. Chalking a filled one does nothing. Once there's a deal or the time is up, the chalk can't change. Chalk and marks never change each other, and a cloth is dealt with no chalk.
- A piece earns its fee exactly when its cloth was bought, and every crossing inside it is as the draft says. Any other piece on a cloth that was bought loses as much. Which flaw is blamed is only tested.
- No order is filled twice in a bundle.
- A bundle's profit is never above the perfect figure. That perfect play reaches it is only tested.

Time and secrecy:
- A cloth is dealt with three minutes on its clock, which never gains time. Marking and erasing take none, and the clock leaves the marks alone. Once it has run out, they can't change.
- Before the deal, the clock runs just while the cloth is in view, on the table or held up on the guide's pages 2 to 11. When it reaches zero, the cloth is put away. The clock never brings it back, or opens the offer. That the clock is kept up to date with real time is only tested.
- Before a deal, the game has no flaws to outline. It doesn't work out the verdicts on the offer and the piece, the remarks on flaws, or Tab's tour of them. That nothing else on the screen gives a flaw away is only tested.

Tab's tour:
- Tab goes to the next stop in the order that the cursor isn't on, and round from the last to the first. It leaves the cursor where it is only if there's no stop anywhere else.
- The keys that move and zoom change neither the stops nor your place among them. That the other screens don't is only tested.
- Marking and erasing leave ahead of you just the marks that were, less any that they remove, and a new mark comes last.
- The deal and the next cloth each put you back at the start.

The guide:
- The keys that turn its pages, hold your cloth up and close it never change the cursor, the zoom, the marks or the chalk. Nor does the clock. For opening the guide, and for pressing `q` there and then staying, that's only tested.
- Its page changes only while it's open, so no new cloth or bundle loses it.

## What's only tested
- The picture of the cloths that are dealt: that each pixel at the three closest zooms shows the thread that it should, and that the screen has that picture and no hint.
- How plainly flaws show: at each of the four closer zooms, a quarter of a flaw's pixels change in lightness by 4 or more. With no colors, each flaw changes the characters at the closest zoom.
- The signs from afar: that wear and mends shimmer, that a stray end shows as a line, and that sound cloth with no slub stays still. That each misthreaded end and mispick shimmers is also checked on every cloth as it's dealt, and a cloth that fails is given another history.
- That on the cloths that are dealt, a mark on any of a flaw's shimmer names it, and that the remarks reach as far as a mark does.
- Dealing: that each flaw finds room, and that bundles 0 to 999 keep their cloths, flaws and sellers.
- The offer and the ledger: that the field shows what the keys should leave in it, also after looking again, the end of the time or the question about quitting, that its pounds are the ones paid, and that the prices, verdicts, pieces and totals match books that the test keeps, over generated games. The perfect figure is compared with a search of every place for a piece, and every way to share the orders.
- That a piece's outline shows at every zoom, lies just outside it and hides nothing inside, with or without colors.
- That the seller's price is in the range that the offer screen suggests, if each mark names one flaw and no flaw is marked twice.
- That over generated games, each Tab goes where a plain version of the tour does.
- That after the deal, Tab comes to every flaw and wrong mark, and gives credit and blame rightly.
- That a line feed and the keypad's Enter do just what the main Enter does, on every screen.
- That the line under the cloth says that threads are gone just where the picture shows none.
- That each of the guide's warnings shows in full just while it applies, down to 50 by 12, and that nothing is cut short without one.
- That your cloth in the guide matches, cell for cell, what a table of the same size shows under the glass, less the cursor, marks and outlines. That it shows on just the pages where it should.
- That the clock runs just while the cloth is in view, and stops for Ctrl-Z.
- That before the deal, no word or style on the screen depends on any of the nine flaws, with or without a piece over it, apart from the line that names the threads at the cursor. That's tried on one pattern.

Indexes and arithmetic that the compiler can't prove safe are checked at run time.

## The code
| In src/ | What it has |
|-|-|
| grid, yarn, draft, tweeds | Threads, crossings, and the patterns that they're woven in |
| cause, flaw, cloth, history | What can go wrong, the rules that every cloth keeps, and the dealing of flaws |
| fabric, zoom, picture, sheen, shimmer | The crossings, how they look from each distance, and whether a fault shimmers |
| appraisal, seller, tailor, lot, bundle | Marks, value, haggling, orders and the clock |
| app, amount, guide, review | The state of the interface, and what it explains |
| view, the other views, paint, cells | The screens and their keys |
| proofs/ | The terms and lemmas for the claims about the picture and the perfect figure |
