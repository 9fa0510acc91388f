# The Invisible Mend

This is a terminal game about inspecting secondhand tweed. You're offered a bundle of five old cloths, and have three minutes with each. From afar a flaw is only a shimmer, or a still line of the wrong color. You zoom in until you can follow each thread over and under, mark what you find, chalk out a clean piece for the tailor, and make one offer. The aim is to end the bundle with as much profit as you can.

    stet build
    tmp/main

The game looks best with 24-bit color, and with 256 colors the distant views are gray. With fewer than 256, the cloth is drawn in shaded blocks, and some flaws give no sign from afar. In a window smaller than 80 columns by 24 rows, amounts and other text may be cut short. The game still plays in both cases, and the guide's first page warns you.

The lengthwise threads are called *ends*, and the crosswise ones *picks*. A *crossing* is where an end meets a pick.

## An example
A bundle's number always deals the same cloths. This plays the first cloth of bundle 11. Capital letters are typed with Shift.

    tmp/main --seed 11

| Press | What it does | What the screen then says |
|-|-|-|
| Enter | It closes the guide, and starts the clock. | `Cloth 1 of 5: moss and straw houndstooth` |
| `KKjj+++` | It moves up to a line that shimmers, and zooms in on it. | `moss end 33 under moss pick 145` |
| `1` | It marks that end as a loom fault. | `estimate £175` |
| `---JJJJjj1` | It zooms out, and marks the pale line near the bottom too. | `estimate £150` |
| `KKKKk7` | It chalks a jacket between the two faults. | `7 jacket £70 (chalked)` |
| `o` | It opens the offer. | `her lowest price is between £82 and £97` |
| `97` | It types the amount. | `You offer £97_` |

Press Enter to make the offer. The heading says `profit £123  named 2/2`, and the verdict is under the cloth:

    ●○○○○ from afar                                   The jacket is clean: £70 more.
    Yours for £97 (she'd have taken £85). It's worth £150, so you make £53.

Then `n` takes the next cloth, or `q` and `y` quit.

## How to play
| Key | What it does |
|-|-|
| Arrows, or `h` `j` `k` `l` | Move, or with Shift, move faster. In the guide, left and right turn the pages. |
| `+` `-`, or `=` `_` | Zoom in and out, through five levels. |
| `1` `2` `3` | Mark a loom fault, wear or a mend. |
| `x` | Erase the marks at the cursor. |
| `4` `5` `6` `7` | Chalk out a piece for an open order. |
| `0` | Rub the piece out. |
| Tab | Go to your next mark, or after the deal, to the next flaw. |
| `o` | Open the offer, where digits type the amount. |
| Backspace | In the offer, take back a digit or the point. |
| Enter | Make the offer, close the guide, or at the ledger, deal another bundle. |
| Esc | Leave the offer to look again, close the guide, or stay when you're asked about quitting. |
| `p` | In the offer, or once the time is up, pass on the cloth. |
| `n` | After the deal, take the next cloth. The ledger follows the last one. |
| `?` | Open or close the guide, which has a specimen of each flaw, and a page on orders. |
| `c` | In the guide, hold your cloth up beside a specimen, or put it down. |
| `q` | Quit. In the middle of a bundle you're asked first, and `y` leaves or `n` stays. |

### Flaws and marks
A sound length resells for £200. A cloth has up to five flaws, or none, and each takes something off.

| Kind | Costs | How to tell |
|-|-|-|
| Loom fault: a misthreaded end, a stray end or a mispick | £25 | It runs along one sound thread, from edge to edge. |
| Wear: a threadbare patch, a moth hole or a snag | £35 | Threads are thin and pale, or gone. |
| Mend: a darn, an inset or an invisible mend | £10 | It's a neat square of new yarn, with a clear twist. |

A stray end never shimmers, so look for still lines too. Slubs, the thick places in the yarn, do shimmer, but they aren't flaws.

At any zoom, a mark names every flaw of its kind within five threads, and it's wrong if it names none. A new mark replaces any within three threads, and erasing reaches as far.

### The clock
The clock runs only while your cloth is on the screen. When the time is up, the cloth is folded away, but you can still make an offer or pass. Whenever you do either, that's the *deal*, and after it you can look at the flaws for as long as you like.

### The offer
The seller takes each cloth to be sound, and wants 55% to 85% of its worth, according to her mood. She allows for each flaw that you name, and adds £10 for each wrong mark. She hears only one offer. Your profit is what the cloth is really worth, less what you paid, with the fee or the loss on any piece.

Type the amount in whole pounds, from £1 to £999. A leading zero and a fourth digit are ignored. A point or a comma ends the pounds: the field shows a point, and takes nothing more until Backspace removes it. Enter does nothing if there are no pounds.

If you look again and come back, even after the time is up, the old amount still shows, and Enter offers it. Press Backspace first to edit it. If you type a digit, a point or a comma first, that starts a new amount. Being asked whether to quit, and staying, isn't coming back.

### Orders
Every bundle starts with four orders open.

| Key | Piece | Picks by ends | Fee |
|-|-|-|-|
| `4` | cap | 96 by 56 | £15 |
| `5` | waistcoat | 144 by 72 | £30 |
| `6` | skirt | 168 by 88 | £50 |
| `7` | jacket | 192 by 96 | £70 |

While you can mark, an open order's key chalks its piece with the top left crossing at the cursor. If it would overhang, it slides left or up to lie on the cloth. It's never turned, and a cloth holds one piece, so a new one replaces the last. Its outline is a solid line just outside it.

If you buy the cloth, the piece is cut. It's spoiled if any flaw, marked or not, has changed a crossing inside it. Mends count, but slubs and the sound corners of a worn patch don't. A clean piece earns its fee, and fills its order for the rest of the bundle. A spoiled one loses as much, and the order stays open. If you pass or she refuses, nothing is cut. The cloth's worth, your estimate and her price leave the piece out.

The ledger gives a perfect figure under your profit. It includes the most that clean pieces could have earned, with at most one from each cloth and one for each order.

### Tab's tour
Before the deal, the stops are your marks, in the order that you made them, so a mark that replaces another comes last. After it, they're the flaws and then your wrong marks.

Tab goes to the stop after the one that it last took you to, wherever you've moved since, and from the last to the first. If that mark has since been erased or replaced, Tab goes on from where it stood in the order. It passes over a stop that the cursor is already on. The tour starts from the first stop with each new cloth, and again at the deal.

### Comparing
On the guide's pages 2 to 11, `c` puts your cloth in place of the left picture. It's shown under the glass, centered on the cursor, with no cursor, marks or outlines. It stays up as you turn those pages, until you press `c` again or close the guide. Before the deal, that counts toward your three minutes.

## What's proved
These hold for every cloth and every way to play. They're about the game's rules and actions, and not about what reaches the terminal.

- **The cloth.** A loom fault runs from edge to edge, except where another flaw meets it. A mend stays within its patch, and there's no damage outside the flaws that you're scored on. Each flaw changes at least one pixel at the closest zoom, since every flaw is checked as it's added, and one that wouldn't show is left out.
- **The picture.** At the two farthest zooms, each pixel is the average of its crossings. At the two closest, a crossing's middle has the color of its upper thread unless that's gone, and its square is all bare just when both threads are gone.
- **Marks.** They name, replace and erase just as far as this page says. From afar, a mark of the right kind anywhere in a pixel that a flaw changes names that flaw.
- **Money.** A cloth's value is £200 less the cost of its flaws, and nothing that you do changes it. A right mark never raises the seller's price, unless it replaces another right one. She accepts just the offers that reach her price, you pay what you offered, and a deal is final.
- **The amount.** You offer exactly the whole pounds in the field. Pence never join them, and nor do old digits unless Backspace came first.
- **Orders.** A piece starts at the cursor, or slides just far enough to fit. On a cloth that you buy, it earns its fee if it's clean, and otherwise loses as much. No order pays twice, and no profit beats the perfect figure.
- **Time.** Each cloth starts with three minutes, and never gains any. Before the deal, the clock runs just while the cloth is in view. Once it has run out, the marks and the chalk can't change.
- **Secrecy.** Before the deal, no flaw is given to the screen to outline, no verdict or remark is worked out, and Tab's stops are just your marks.
- **Tab.** It goes to the next stop that the cursor isn't on. Moving, zooming, marking and erasing keep your place, and the deal and the next cloth start it again.
- **The guide.** The keys that turn its pages, hold your cloth up and close it never change your cursor, zoom, marks or chalk. Its page changes only while it's open.

## What's only tested
Everything else rests on tests, many of which compare generated games with a plain version of the rules. These are the main things.

- Each key does the right action, the clock keeps up with real time, and the screens show the right pictures and words, with nothing cut short at 80 by 24.
- Nothing else on the screen gives a flaw away before the deal. That's tried on one pattern.
- Wear and mends look as they should, and every flaw gives its sign from afar and is plain to see up close. That misthreaded ends and mispicks shimmer is also checked as each cloth is dealt.
- Bundles 0 to 999 keep their cloths, flaws and sellers.
- The seller's exact price, the range that the offer suggests, the orders' sizes and fees, and the ledger's rows and totals are right. Perfect play reaches the perfect figure.
- After the deal, Tab comes to every flaw and wrong mark, and the right flaw gets the credit or the blame.
- Your cloth in the guide matches the one under the glass at the table.

Indexes and arithmetic that the compiler can't prove safe are checked at run time. To check everything, run `stet prove --thorough`, and then `stet test --thorough --scripts`.

## The files
SPEC.md is the brief, and NOTES.md has the rules that must always hold, with the small ones that this page leaves out. AGENTS.md has advice on working here, and CLAUDE.md points to it. package.stet limits what the program may access, and .ci/run checks a change.

| Module in src/ | What it has |
|-|-|
| grid, yarn, draft, tweeds | Places on the cloth, threads, and the patterns that they're woven in |
| cause, flaw, cloth, history | What can go wrong and how to tell, the rules that every cloth keeps, and the dealing of flaws |
| fabric, zoom, picture, sheen, shimmer | The crossings, how they look from each distance, and whether a fault shimmers |
| rgb, noise | Colors, and irregularity that repeats |
| appraisal, seller, tailor, lot, bundle | Marks and value, the seller's price, orders, the dealings over one cloth, and a bundle's profit |
| app, amount, tour, guide | The state of the interface, the offer's field, Tab's tour, and the guide's pages |
| review | The verdicts and remarks after the deal |
| main, view | The command line, and the choice of screen, with the heading and the two notices |
| marking_view, review_view, table_view | The table before the deal, the table after it, and what they share |
| guide_view, offer_view, ledger_view | The other screens, with their keys |
| paint, cells, styles, widgets | Drawing the cloth on the terminal, the interface's colors, and small parts of screens |
| proofs/bundle, proofs/picture, proofs/squares | The terms and lemmas for the claims about the perfect figure and the picture |

A module's tests are beside it, as in tour.tests, and a few short ones are in the module itself. These files belong to no one module.

| File | What it has |
|-|-|
| src/clock.tests, secrecy.tests, readme.tests | Tests of the three minutes, of what the screen keeps secret, and of the example above |
| src/player.tests, keyboard.tests, frames.tests, samples.tests | Helpers that play with no terminal, name the special keys, read what was drawn, and build cloths |
| src/books.tests, cutter.tests, eye.tests | Models of the money, the orders and what can be seen, which are kept apart from the code that they check |
| test/run.stet | A script that plays the built program on a terminal |
| proofs/found/ | Proofs that `stet prove` saved, since they took a long search |
