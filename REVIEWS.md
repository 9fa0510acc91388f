# Reviews

## 2027-01-08, at e849fa6
Three small bugs, all in the keys. I found no panic, no wrong sum and no way to get more time.

### What I tried
- The built program under tmux: 24-bit color and none, windows from 1 by 1 to 300 by 80, resizing, Ctrl-Z, stop signals, pasting, the keypad, the last seed, and three real minutes in the guide.
- About 113,000 bundles. Each was dealt in under 50 ms, and every flaw gave its sign from afar, in 24-bit color and by my model of the 256-color grays.
- Perfect play of 150 bundles, with 179 seconds of comparing on each cloth. Each reached the ledger's perfect figure, and Tab gave credit for every flaw.
- 40,000 random keys and waits at 80 by 24. Nothing panicked or was cut short.

### Bugs
1. **Tab goes back to the first flaw once the cursor has moved.**
   - Input: `--seed 2`, then Enter, `o`, `p`, `+++`, and Tab three times, which comes to the snag at pick 86, end 90. Press ↓ once, which is still on the snag, and then Tab.
   - Right answer: the darn, which is the fourth flaw. README.md and the line of keys both say that Tab goes to the next flaw.
   - What it did: it went to the misthreaded end, which is the first. So a player who follows a thread at each flaw has to start the tour again each time. Marks do the same before the deal: after Enter, `+++1L2L3`, Tab, Tab and ↓, Tab goes to the first mark, and not the third.
2. **Under tmux, the keypad's Enter doesn't make the offer.**
   - Input: `--seed 2` in tmux 3.3a, then Enter, `o`, and 199 and Enter on the keypad. I sent tmux the bytes that xterm sends for those keys, with `ESC O M` for Enter. Without tmux, a line feed in place of that Enter shows the same.
   - Right answer: the offer is made. The screen says "Enter offer it", the keypad's digits are taken, and `ESC O M` works without tmux.
   - What it did: nothing, until the main Enter was pressed.
3. **The guide forgets its page in the next bundle.**
   - Input: `--seed 2`, → five times to page 6, and Enter. Type `opn` five times, Enter at the ledger, and `?`.
   - Right answer: page 6. NOTES.md says "The guide opens at the page where it was left", as it does from one cloth to the next.
   - What it did: it opened at page 1.

### For the owner to decide
- **From afar, one mark can hide another.** In bundle 2 at 80 by 24, press Enter, ↓, `1`, ↓ and `2`. The two pixels share a character, so the L turns into a W, just as if the mark had been changed. But both marks stay, and each wrong one adds £10 to her price. Only the tally shows that there are two. Should the picture show it too?
- **Comparing uses up the three minutes, and the guide doesn't say so.** This is the open question in NOTES.md. Start bundle 11, press → and `c`, and read on: the first cloth's time runs out before the player has been to the table. The only sign is the clock in the corner.
- **Pence become pounds.** The offer ignores a point, so `85.50` and Enter pays £855, and the deal is final. The field does show £855 before Enter. Should it stop taking digits after a point?
- **Without colors, the guide's blocks can differ from the table's,** against the letter of rule 14. With `NO_COLOR=1` and bundle 2 at 80 by 24, press Enter, `op+++`, and then `?`, → and `c`. The crossings are the same, but after the deal the table is a row shorter, so they're paired into other characters. Before the deal they match.

## 2027-01-08, second review, at c122b23
I found no new bug. The code hasn't changed since the review above, so its three bugs are still open.

### What I tried
- The built program with 256 and 16 colors, and its first page under 13 settings of `TERM` and the color variables. The guide's pictures with 24-bit color, 256 and none.
- The 96,525 flaws of 7,000 bundles, through the terminal library's own 256 colors, where the last review used a model. Each gave its sign from afar, and showed at the two closest zooms.
- 20 bundles in a row in the built program, against books that I kept from the rules. Marks were five and six threads from flaws, and were changed and erased. There were pieces, and offers at her price and £1 under it. Every price and profit matched.
- Bundles 40,000 to 139,999, before and after 67440d0 changed the shine. The tweeds, the flaws' causes and places, and the sellers' shares are the same.
- Ctrl-Z followed by `bg`, a resize or `kill`, Ctrl-Z held down with no shell, a start in the background, a closed terminal, pipes and bad arguments. Ctrl-Z gave no extra time with the cloth.
- A key held for three seconds, in large windows and over slow links. The screen was at most 0.3 seconds behind, except at 480 by 135 under the glass, where it was 1.4.

### For the owner to decide
- **Old digits can change an offer.** NOTES.md says that they're kept while the player looks again. With `--seed 2`, press Enter, `o`, `90` and Esc, and later `o`, `85` and Enter: she pays £908. Or press `o` and `1` by mistake, Esc, and later `o`, `130` and Enter: the last digit is dropped, and £113 is refused where £130 would have bought it. The field does show the amount before Enter. Should a new digit replace the old ones?
- **Alt-Backspace leaves the offer.** It's read as Esc and Backspace. With `--seed 2`, press Enter, `o`, `15` and Alt-Backspace, and type `120`. Those keys go to the table, where they leave a wrong mark, and the `0` is the key that rubs out a piece.
- **A changed mark goes to the end of Tab's tour.** With `--seed 2`, press Enter, `+++1L1L1`, Tab twice and `2`. Tab then goes to the first mark, and not the third. This differs from bug 1 above, since the cursor hasn't moved.
- **With fewer than 256 colors, about one flaw in eleven lacks its sign from afar.** README.md and the guide warn of "some". In those 7,000 bundles, 28% of the moth holes and snags didn't shimmer, and 14% of the stray ends changed no character. With `NO_COLOR=1`, see the snag in bundle 2's first cloth, and stray end 135 in bundle 8's. They cost as much as ever.
- **In a small window, a cut amount can read as a smaller one.** The guide warns of this too. At 80 by 16 with `--seed 2`, press Enter, `4o150`, Enter and `n`, and then `opn` four times. The ledger's profit of -£40 shows as "-£4…". The amount being offered showed in full at each size that I tried, down to 50 by 12.
