# Reviews

## 2027-01-08, at e849fa6
Three small bugs, all in the keys. I found no panic, no wrong sum and no way to get more time.

### What I tried
- The built program under tmux: 24-bit color and none, windows from 1 by 1 to 300 by 80, resizing, Ctrl-Z, stop signals, pasting, the keypad, the last seed, and three real minutes in the guide.
- About 113,000 bundles. Each was dealt in under 50 ms, and every flaw gave its sign from afar, in 24-bit color and by my model of the 256-color grays.
- Perfect play of 150 bundles, with 179 seconds of comparing on each cloth. Each reached the ledger's perfect figure, and Tab gave credit for every flaw.
- 40,000 random keys and waits at 80 by 24. Nothing panicked or was cut short.

### Bugs
1. **Tab goes back to the first flaw once the cursor has moved.**
   - Input: `--seed 2`, then Enter, `o`, `p`, `+++`, and Tab three times, which comes to the snag at pick 86, end 90. Press ↓ once, which is still on the snag, and then Tab.
   - Right answer: the darn, which is the fourth flaw. README.md and the line of keys both say that Tab goes to the next flaw.
   - What it did: it went to the misthreaded end, which is the first. So a player who follows a thread at each flaw has to start the tour again each time. Marks do the same before the deal: after Enter, `+++1L2L3`, Tab, Tab and ↓, Tab goes to the first mark, and not the third.
2. **Under tmux, the keypad's Enter doesn't make the offer.**
   - Input: `--seed 2` in tmux 3.3a, then Enter, `o`, and 199 and Enter on the keypad. I sent tmux the bytes that xterm sends for those keys, with `ESC O M` for Enter. Without tmux, a line feed in place of that Enter shows the same.
   - Right answer: the offer is made. The screen says "Enter offer it", the keypad's digits are taken, and `ESC O M` works without tmux.
   - What it did: nothing, until the main Enter was pressed.
3. **The guide forgets its page in the next bundle.**
   - Input: `--seed 2`, → five times to page 6, and Enter. Type `opn` five times, Enter at the ledger, and `?`.
   - Right answer: page 6. NOTES.md says "The guide opens at the page where it was left", as it does from one cloth to the next.
   - What it did: it opened at page 1.

### For the owner to decide
- **From afar, one mark can hide another.** In bundle 2 at 80 by 24, press Enter, ↓, `1`, ↓ and `2`. The two pixels share a character, so the L turns into a W, just as if the mark had been changed. But both marks stay, and each wrong one adds £10 to her price. Only the tally shows that there are two. Should the picture show it too?
- **Comparing uses up the three minutes, and the guide doesn't say so.** This is the open question in NOTES.md. Start bundle 11, press → and `c`, and read on: the first cloth's time runs out before the player has been to the table. The only sign is the clock in the corner.
- **Pence become pounds.** The offer ignores a point, so `85.50` and Enter pays £855, and the deal is final. The field does show £855 before Enter. Should it stop taking digits after a point?
- **Without colors, the guide's blocks can differ from the table's,** against the letter of rule 14. With `NO_COLOR=1` and bundle 2 at 80 by 24, press Enter, `op+++`, and then `?`, → and `c`. The crossings are the same, but after the deal the table is a row shorter, so they're paired into other characters. Before the deal they match.
