# Reviews

## 2027-01-09, at e3926d0
I found no wrong answer, no panic and no save that's lost without a word. There's one small bug, in the layout.

### What I tried
All of it was on the built page in Chromium, except the 25,000 sales and the count of what a lot gives away, which ran the rules alone.
- 150 whole evenings at random, with 121 excuses and seeds that include 0 and 4294967295. A separate model, written from the revealed sentences, agreed with every answer, patience, price, gavel and fee, and saw no new kind of signal in a sale. These were stepped, so none earned a fifth. The results were the same after a reload.
- 25,000 sales over seeds above 1,000. Every search ended, and everyone who can cancel, veto or disguise a bid did.
- Two tabs on one game, a hidden tab, Back from another site, a game given up behind an open dialog, full and blocked storage, and three older builds beside this one.
- Held Enter and double taps on buttons that open a dialog, mangled links, and windows from 320 to 1920 wide.

### Bugs
1. **On a small phone that's on its side, one seat's buttons run under the next seat's.**
   - Input: open `/?evening=museum&seed=9` on a touch screen of 568 by 320, and press Step 24 times.
   - Right: each button is whole and in its own seat, and the page fits the screen, as at 640 by 360. Excuse is free, and the button beside it spends another collector's patience for good.
   - Seen: Mr. Pym's "Was that a bid?" covers the right 30% of Colonel Bagshot's "Excuse", up to the end of the word. A tap there took Mr. Pym from 14 patience to 13. The page is also 603 wide, which cuts off "Open the sale". Seeds 1 to 3 overflow too.

### For the owner to decide
1. **The sale doesn't always have every collector's notes in view,** though README.md says that it needs them. In The Museum Vault with seed 9 and a theory for each collector, the third one's timeline is out of sight at 910 by 700 and at 390 by 664. At 375 by 553, so is the second's. A lot that's run for the fifth can't be paused to scroll. All three show at 930 by 700.
2. **After storage has been full, a tab can stay unable to save** (README.md names this). In The Attic Clearance with seed 1, step 3 times, fill the storage, step 5 more, make room, and step once in another evening in a second tab. The first tab never saved again. I won three gavels and £325 there, and a reload went back to the third gesture, with no best result. It did show "Your changes couldn't be saved on this device" throughout.
3. **The first lot gives much of a secret away** (README.md names this). Only a few rules could have been dealt any one script. For the 900 collectors of the masked ball's seeds 1 to 300, that leaves 2 to 14 of the 88 signals, and typically 7, with nothing asked. It would take a program to work that out.
4. **An older version can cost a player their saves** (README.md names this).
   - A tab that's still on the version before excuses says that a game with an excuse "was saved by an earlier version". Its "Start it again" then erased all 25 moves of my game.
   - Going back to the version before fees erased the best fee at its first save. Going back to the one before digests also put the unfinished games out of date. A tab that had merely been left open on either one did no such harm: it said that it couldn't save.
5. **Nobody can be excused before their eighth gesture of the first lot,** though TICKET.md sets no such limit. It keeps SPEC.md's rule that the sale uses only what practice showed, and I'd keep it.
6. **A link with a damaged seed deals seed 1 without saying so.** `/?evening=attic&seed=12.`, with a sentence's full stop on it, seats Colonel Bagshot and Professor Rao, where seed 12 seats Lady Marsh and Mr. Pym.
