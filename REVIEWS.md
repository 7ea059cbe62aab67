# Reviews

## 2027-01-09, at e3926d0
I found no wrong answer, no panic and no save that's lost without a word. There's one small bug, in the layout.

### What I tried
All of it was on the built page in Chromium, except the 25,000 sales and the count of what a lot gives away, which ran the rules alone.
- 150 whole evenings at random, with 121 excuses and seeds that include 0 and 4294967295. A separate model, written from the revealed sentences, agreed with every answer, patience, price, gavel and fee, and saw no new kind of signal in a sale. These were stepped, so none earned a fifth. The results were the same after a reload.
- 25,000 sales over seeds above 1,000. Every search ended, and everyone who can cancel, veto or disguise a bid did.
- Two tabs on one game, a hidden tab, Back from another site, a game given up behind an open dialog, full and blocked storage, and three older builds beside this one.
- Held Enter and double taps on buttons that open a dialog, mangled links, and windows from 320 to 1920 wide.

### Bugs
1. **On a small phone that's on its side, one seat's buttons run under the next seat's.**
   - Input: open `/?evening=museum&seed=9` on a touch screen of 568 by 320, and press Step 24 times.
   - Right: each button is whole and in its own seat, and the page fits the screen, as at 640 by 360. Excuse is free, and the button beside it spends another collector's patience for good.
   - Seen: Mr. Pym's "Was that a bid?" covers the right 30% of Colonel Bagshot's "Excuse", up to the end of the word. A tap there took Mr. Pym from 14 patience to 13. The page is also 603 wide, which cuts off "Open the sale". Seeds 1 to 3 overflow too.

### For the owner to decide
1. **The sale doesn't always have every collector's notes in view,** though README.md says that it needs them. In The Museum Vault with seed 9 and a theory for each collector, the third one's timeline is out of sight at 910 by 700 and at 390 by 664. At 375 by 553, so is the second's. A lot that's run for the fifth can't be paused to scroll. All three show at 930 by 700.
2. **After storage has been full, a tab can stay unable to save** (README.md names this). In The Attic Clearance with seed 1, step 3 times, fill the storage, step 5 more, make room, and step once in another evening in a second tab. The first tab never saved again. I won three gavels and £325 there, and a reload went back to the third gesture, with no best result. It did show "Your changes couldn't be saved on this device" throughout.
3. **The first lot gives much of a secret away** (README.md names this). Only a few rules could have been dealt any one script. For the 900 collectors of the masked ball's seeds 1 to 300, that leaves 2 to 14 of the 88 signals, and typically 7, with nothing asked. It would take a program to work that out.
4. **An older version can cost a player their saves** (README.md names this).
   - A tab that's still on the version before excuses says that a game with an excuse "was saved by an earlier version". Its "Start it again" then erased all 25 moves of my game.
   - Going back to the version before fees erased the best fee at its first save. Going back to the one before digests also put the unfinished games out of date. A tab that had merely been left open on either one did no such harm: it said that it couldn't save.
5. **Nobody can be excused before their eighth gesture of the first lot,** though TICKET.md sets no such limit. It keeps SPEC.md's rule that the sale uses only what practice showed, and I'd keep it.
6. **A link with a damaged seed deals seed 1 without saying so.** `/?evening=attic&seed=12.`, with a sentence's full stop on it, seats Colonel Bagshot and Professor Rao, where seed 12 seats Lady Marsh and Mr. Pym.

## 2027-01-09, a second review, at 93cdacc
I found no wrong answer and no panic. There's one small bug, in which a tooltip takes a click.

### What I tried
All of it was on the released site in Chromium, under its content policy, and I kept to what the review above left out.
- A whole sale run nonstop in real time, with a second tab looking on. Muting, resizing, editing a theory and an eight-second stall all kept the fifth, and no gestures bunched up after the stall. Both tabs and a reload showed the right £840.
- A tab that was frozen, or kept for Back, while another played on. Storage that was cleared or cut short, and a browser that was quit or killed.
- "See the results" within 100 ms of another tab's save, 29 times. One result wasn't saved, at 2 ms apart, as README.md warns. Resuming that game and going to the results again recorded it.
- Double clicks on the buttons that close a dialog or resume a game, Back and keys behind a dialog, Caps Lock, Ctrl, Alt and the number pad. Nothing spent patience by mistake.
- High contrast, large fonts, short laptop windows, the names of the controls for a screen reader, and the drawings of all 24 gestures. With the processor slowed four times, no move of two five-lot evenings took over 0.6 seconds.
- Zoom. A window of 427 by 267, which is 1280 by 800 at 300%, has the overlapping buttons of the bug above too.

### Bugs
1. **A tooltip lies on the button below it, and takes the click that's meant for it.**
   - Input: at 1280 by 800, open `/?evening=museum&seed=9`, press Step 24 times, open the sale and press Play. Rest the mouse on Lady Marsh's "Tip £140" until its tooltip shows, and move it straight down onto "Take the bid!". Click once at the seventh gesture, her nose rub.
   - Right: the bid is caught. Reading about a tip shouldn't put the button out of action, in a lot that can't be paused without losing the fifth.
   - Seen: the tooltip covers nearly half of her button and a quarter of Colonel Bagshot's, and stays while the pointer is on it. The click only closed it. Her bid was marked missed, which costs her tip and the third gavel.
   - The theory editor does the same. Pick "Canceled" for her, rest on the cough beside "Arms", move down to the cough beside "Sign", and click. The theory doesn't change.

### For the owner to decide
1. **A browser that's killed takes back the latest play, results included, without a word.** I played The Attic Clearance with seed 4 from the end of its first lot to its results in about 20 seconds, waited 15 more, and killed Chromium. The game came back in practice, and the foyer had no best fee. An ordinary quit kept it all. `stet doc PAGES.saving` says that a minute can be lost this way, and README.md doesn't mention it.
2. **One damaged save hides every evening's game and best result, without a word.** With the last five characters cut off the saved text, the foyer was as on a first visit. The next move saved over it, leaving a copy that the page never offers. I did the damage by hand, and found no way for the page to do it.
3. **Three gavels can come with a lot that's passed.** README.md promises a sale only if each bid is called as it's made. In The Museum Vault with seed 3, ask nothing and open the sale after one lot. Press 3 after the 10th gesture, 3 and 1 after the 17th, 1 after the 20th, and 1 and 2 after the 23rd. All six bids are caught in time, and it's "Passed at £200". With the other lots flawless, the results say "Not a twitch got past you". It follows from the rules for prices, and I'd keep it.
4. **The deal has two rules that the player is never told.** Somebody always has the evening's hardest style, and no two collectors share a style. So once one collector in the attic is known not to be Delayed, the other must be, though the notes and the clerk count all 12 signals. A regular can save patience by that. Help could say so.
5. **A game can be played again once its secrets are known,** so a best fee needn't be honest. From the results, choose "Again, with new secrets", press Step, go Back and choose "Give it up". The finished game starts afresh with the same secrets and full patience. Its results page is gone from that one Step on.
