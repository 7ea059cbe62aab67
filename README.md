# Was That a Bid

A deduction game in a web page. You're the new auctioneer, and you've lost the book of private bidding signals. The collectors rub noses, fold glasses and cough, and each has a secret rule, such as "bids with the second gesture after a nose rub".

1. **Watch.** Play or step through up to five practice lots. Click a collector to stop the room and ask whether their last gesture was a bid. That costs 1 patience, or 2 if you asked about the gesture before it too. A clerk tells you how evenly the signals that still fit are split. Excuse anyone that you're done with, and their turns are skipped.
2. **Deduce.** Pick a theory in your notes. It's penciled in under the gesture timeline, and any answer that it clashes with is marked.
3. **Sell.** Run three real lots, and click each collector while their bid stands. A wrong call cancels out a catch, and a perfect sale wins three gavels. Your fee is commission plus tips, and each evening has a best fee to beat.

There are five evenings, which build from 12 possible signals to 88, with gestures that arm, cancel and disguise a bid. The keys are 1 to 3 for the collectors, P to play or pause, S to step, N for the next lot and ? for help. The browser keeps your latest game of each evening, your best gavels and your best fee, and a game's address gives a friend the same collectors and secrets.

    stet run --watch    # serves it at http://127.0.0.1:8080
    stet test           # runs the tests, a few of which need Chromium
    stet test --scripts # also runs test/, which kills a real Chromium
    stet prove          # proves the claims
    stet release        # writes the site to site/dist

It's written in Stet and needs Node 22.15 or later to build. Stet's pages are experimental, and this one has been tried only in Chromium.

## Excusing a collector
- In practice, each seat has an "Excuse" button. It's free, stops the room and can't be undone. It asks first if more than one signal fits them and they have patience left.
- **Nobody can be excused until they've made their eight gestures of the first lot.** That lot is where they show every kind of signal that they have, and the sale uses no kind that practice never showed. Until then the button is dimmed, and pressing it says why.
- An excused collector makes no more gestures in practice, can't be asked, and gains no more rows. You can still edit their theory.
- Their turns take no time. The others keep their gestures and order, even if somebody then moves twice running, and a lot ends once each of them has made eight.
- With everyone excused, there's no next lot, and the sale can be opened. The advice and the warning before the sale don't count on anyone who's excused.
- Everyone is back for the sale, and tips for the patience that they left with.

## The sale
- **Bids.** A lot has four or five bids with two collectors, and six or seven with three. Everyone bids, and nobody bids twice running, caught or not.
- **Prices.** The lots open at £100, £200 and £300, and a raise is half of that. Calls count in the order that you make them. The first catch leads at the opening price, and each later one takes the lead and adds a raise, unless that collector already leads. A wrong call takes off a raise, down to the opening price, and the lead stays.
- **The reserve** is one raise above the opening price with two collectors, and three with three. At the hammer, a lot at or above it goes to the leader, and any other fetches nothing.
- **Commission** is a tenth of a sold lot's price, or a fifth if it ran nonstop: by Play, at any pace, from its first gesture to the hammer. Step ends that, and so does anything that stops the room partway.
- **Tips.** Each collector tips £10 for each patience left from practice, unless you miss a bid of theirs or call them wrongly.

## Window sizes
None of this is proved. It's tested in Chromium at sizes that are drawn at random, with and without a touch screen, and with the browser's usual size of text.
- **In a window that's at least 360 by 640, or at least 640 by 360, the sale needs no scrolling.** Every collector's timeline, latest gesture and "Take the bid!" show at once, with the price and Pause. A smaller window may scroll up and down. So may any window while "Practice notes" are open.
- Timelines come first. In such a window a theory shows whole if there's room under its timeline, and otherwise not at all, though it's still in "Practice notes". All of them show at 390 by 844 and at 1280 by 800.
- In any window at least 320 wide, each seat's words and buttons are whole and inside that seat, no name is overprinted, and nothing scrolls sideways. In one that's 300 high or less, the desk scrolls with the page.

## The rules that it keeps
What's proved here holds for every seed and every run of moves. The proofs cover the game in site/src/rules and the saves in site/src/season.stet, and they all have these limits:
- The page is only tested: what it draws and says, the clock, the keys, and its use of the browser's storage.
- The deal is only tested: how many collectors there are, which secrets they get, and which rules are in each evening's book. So is which rule an entry in the book stands for, since the claims and the code share `Entry.rule`.
- They don't rule out a panic.

**Whether a bid stands depends only on that collector's recorded gestures and fixed rule.**
- Proved: a timeline has just the gestures that were made, in order. Each answer in practice and each mark in the sale is decided by that collector's secret and their gestures so far in that lot. A gesture in practice has no mark unless you asked about it.
- Proved: each style of rule bids exactly where a separate, plain definition says. A collector who hasn't moved hasn't bid, and the gesture after a cancel or a veto is never a bid.
- Proved: no move changes a rule, an earlier lot, a gesture that was made or an answer that was given. A turn moves only the collector whose turn it is, and speaking to one does nothing to another.
- Proved: each gesture of the sale can be called once, up to that collector's next gesture or the hammer. Nobody moves twice running there, and the hammer comes only after everyone's last gesture, "going once" and "going twice".
- Only tested: that the sentence for a secret describes its rule. For all eight styles, a test plays a whole evening from the screen alone, and holds each collector to the sentence that's revealed.

**Practice is chosen to separate the rules that still fit your questions.**
- Proved: for each wrong rule that still fits when a practice lot begins, that lot has a gesture at which a question would rule it out. You may lack the patience to ask, and you won't see that gesture if you open the sale or excuse the collector first. Two wrong rules may still answer alike.
- Proved: each answer is recorded. The rules that still fit are exactly those in the evening's book that agree with all your answers, and the true one is always among them.
- Proved: the clerk counts just those rules, and a theory has no clashes exactly when it agrees with every answer.
- Checked as each collector is seated: that their secret is in the book.
- Only tested: how many clashes a wrong theory has, and that lots which also tell the wrong rules apart are preferred.

**Practice varies, so a regular still has to ask.** None of this is proved. A lot's pattern is its gestures, lettered in the order in which they first appear, such as ABCDBACA.
- Only tested, over seeds 1 to 1,000 of each evening: no more than one in ten of any style's collectors share a pattern in the first lot. The same goes for the second lot with nothing asked, a third after one question, and the first of the sale. At most one collector in twenty repeats their first lot in the second.
- Only tested: each style's lots of the sale are at least as varied as an even draw from 1,000 patterns. They measure 1,100 to 2,400.
- The limit: a lot that's chosen to expose a secret will always hint at it. Someone who worked out which lots each rule can be dealt could narrow the masked ball's 88 signals to about 7 from the first lot alone, without asking.

**The sale uses no kind of signal that practice never showed.** A kind of signal is the part that a gesture plays: a bid, an arming, a cancel, a canceled bid, a decoy, a mask going on or off, a disguised bid, a bid that also arms, or a mere fidget.
- Proved: each gesture in the sale is of a kind that the same collector really made in practice, whether or not you asked about it. Each gesture's kind is the one that a separate, plain definition gives.
- Proved: the first practice lot shows every kind that a collector's rule can give. Until they've played it in full, they can't be excused and the sale can't open.

**Excusing one collector never changes another's patience, recorded gestures or answers.**
- Proved: an excuse leaves every other collector just as they were, and takes no turn. Only the excused collector's turns are dropped, and the rest keep their order. A practice lot is over exactly when those who remain have each made eight gestures.
- Proved: anyone who has played their first lot can be excused in practice, once. From then on, no move changes their patience or their practice timeline, or undoes the excuse. With everyone excused, the one move left is to open the sale, where everyone makes eight gestures in each lot.
- Proved: the game finds more to learn only if somebody who isn't excused is unsolved and has patience. That it always finds it when there is more is only tested, as are the advice and the warning that go by it.
- Only tested: that later lots and the sale are just what they'd have been if you had ignored that collector instead, that a game with no excuses is as it always was, and when the page asks first.

**Nobody bids against themselves, and a flawless lot is sold.**
- Proved: each lot of the sale is played in full, and has four or five bids with two collectors, or six or seven with three. Everyone bids, and nobody twice running, whatever you call. That's checked on every lot, since lots are drawn until one passes. That one always does is only tested, for every two or three styles.
- Proved: calling every bid of a lot as it's made, and nothing else, leaves it with a buyer at the hammer.
- Only tested, over seeds 1 to 1,000 of each evening: gestures and turns are the same whether you call everything or nothing, and everyone who can cancel, veto or disguise a bid does so in their sale.

**Prices and the fee are as "The sale" says, and give no bid away.**
- Proved: each lot has its opening price, raise and reserve, and each call moves that lot's price and lead as described. A price never goes below the opening, and rises only when a catch takes the lead from someone else. The leader buys the lot exactly when the reserve is met.
- Proved: no gesture changes a price or a lead until you call it. Nor does a tip show whether the latest gesture is a bid, until it's called or it's too late to call.
- Proved: each tip is right, and so is each commission, given which lots ran nonstop. The fee is their sum, and is never negative.
- Only tested: which lots ran nonstop, the takings, and when the results say that you've beaten your best.

**Questions cost patience, and the score is fair.**
- Proved: in practice, a question about a collector's latest gesture is answered if you haven't yet asked it, they have the patience and they aren't excused. It costs 1, or 2 if you asked about their gesture before it in that lot. A refused question costs nothing, and patience never goes below zero or comes back.
- Proved: a gesture that you call is caught if it was a bid, and is a wrong call if it wasn't. A bid that you didn't call is missed once it no longer stands, and no sooner. The score of the sale counts just those marks.
- Proved: each gavel takes a third of the bids, after a catch is taken off for each wrong call. You win three exactly when you've called every bid and nothing else.
- Only tested: that the patience is enough for a careful player to pin down nine secrets in ten. It doesn't guarantee a solution.

**A saved game comes back exactly as it was played, or not at all.** A save has the seed, your moves, your theories and which lots ran nonstop. Opening it plays the moves again. It also has a digest, or fingerprint, of the game at the start and after each move: the collectors, secrets, gestures, turn, answers, patience, excuses, item for sale, price, lead and commission. If any digest comes out differently, or it has none, the save is *out of date*. There's no version number.
- Checked each time that a save is opened, or arrives from another tab: that its digests match. Each is 32 bits, so a change to a single moment could slip by once in four billion.
- Proved: the form in which a move is saved reads back as that same move, so an excuse never turns into a question.
- Only tested: that the digests cover all of those things, that a save which isn't out of date comes back whole, and that nothing is shown of one that is.
- An unfinished game that's out of date is kept until you choose "Start it again", or "Start the new game" for another seed. "Not now" goes to the foyer. A finished one is replaced without asking. Best results, settings and other evenings' games stay.
- site/src/deals.tests pins 40 whole games of each evening, so that you know when an edit will cost players their saves. Their practice is pinned apart from their sales. Saves from before there were fees still resume if they're in practice, and are out of date if they reached the sale.

**A link deals the same collectors and secrets, and only for its own evening.**
- Proved: the masked ball and the midnight sale, which have the same book, are never given the same number to deal from, whatever their seeds.
- Only tested: that they do deal from it and get unrelated games, and that the first four evenings keep the collectors and secrets that their seeds have always had. A link's lots may change from one version to the next.
- Only tested: that a link deals its own seed or says that it can't. If its seed isn't a whole number from 0 to 4294967295, or its evening isn't one of the five, it opens the foyer, says that it's damaged and touches no save. A link with no seed at all deals seed 1.

**An unfinished game isn't lost unless you give it up.**
- Proved: saving never replaces a game that's marked unfinished with another, or takes back or changes any of its moves. A finished game makes way only for another seed, unless it's out of date.
- Proved: a save that carries on from the one that's kept is accepted, unless that one is unfinished and has no digests. Neither the best gavels nor the best fee ever falls.
- Proved: giving up a game drops just that one, and is done only after a yes in a dialog.
- Only tested: that a game is marked finished only at its results, that each move, theory and result is saved, that the dialog asks about the game that's dropped, and that tabs with the same game open keep in step.
- Only tested: that moves, theories, best results and settings which are five seconds old come back after the browser is killed, as they do after a quit. Each save is copied to a backup on disk, which is put back a moment after the page next opens, if the browser has lost anything. Putting it back is outside the proofs above.
- A kill can still lose the last five seconds of play. It can lose a minute or so if the browser's storage is full or it refuses the page IndexedDB, where the backup is, or if the play was in a tab on an earlier version. After a kill, the backup also replaces anything that's played before it has been put back, in that first moment or on an earlier version.
- Clearing the site's data loses everything, and so does closing a private window.
- If two tabs save within a few milliseconds, one's save may be missing until its next move.
- If the browser's storage is full, the page says so and plays on. If another tab saves in the meantime, this one may be unable to save again, even once there's room.
- A tab that's still on the version before excuses keeps them when it saves, but calls a game that has one out of date. Reload that tab, since "Start it again" would erase the game.
- Going back to the version before fees drops the best fees at its first save, and puts out of date any game that has earned a fifth. Going back to one without digests puts every game out of date. A tab that was only left open on one of those says that it can't save.

Nobody has listened to the sounds.

## Choices where the brief was silent
- Somebody always has the evening's hardest style, and no two collectors share one. The page doesn't say so, and the clerk doesn't count on it.
- Three gavels can come with a passed lot, if bids are caught in time but out of order.
- A finished game can be played again with its secrets known, so a best fee needn't be honest.
- A damaged save hides every game and best result, without a word.
- Every lot starts afresh, so nothing stays armed or masked from the one before.
- A bid stands until that collector's next gesture, or the hammer. A canceling gesture stops a bid that's on its way, and never takes back one that stood.
- You can ask only about a collector's latest gesture.
- An excused collector keeps the row of the lot that they left, even if it's empty. "Keep them", or an excuse that's refused, leaves the room stopped.
- "Nobody bids twice running" is within a lot. Whoever bid last in one may bid first in the next.
- A collector who hasn't canceled, vetoed or disguised a bid in the first two lots of the sale, and can, does so in the third.
- The sale opens once the first practice lot is over. It can be paused and stepped like practice, so it doesn't take quick hands, though that costs the fifth.
- Only the tab that started a lot can run it nonstop. A second tab that looks on says that the fifth is lost until the hammer, when it shows what was earned. Playing on or editing a theory there stops the first.
- A fee is recorded with the gavels, when you go to the results. An evening's first fee beats nothing, and nor does a tie.
- One game of each evening is kept. If a link, Back or Restart opens another while that one is unfinished, you choose between them. A finished game is replaced without asking.
- The foyer doesn't play saves again, so it has a Resume button for an unfinished game that's out of date too. Opening it asks the question.
- An edit that changes only gestures which are still to come leaves a save good.
- A key that's held down counts once.
- A tooltip shows while the pointer rests on what it's about. It never takes a click, which goes to whatever is under it.
- On a laptop, the portraits shrink as practice goes on, so that every row and the styles of theory stay in view. The rest of the editor may take a scroll, with the collector's name held above it. In a shorter window the earlier rows scroll away.

## The code

| In site/src | What it has |
|-|-|
| rules/ | The game, with no vars or views. Start with signals.stet, then practice.stet, bidder.stet and evening.stet. The sale's rules are in bidding.stet, auction.stet and fee.stet |
| session.stet | The evening being played, and its clock |
| season.stet, sight.stet, saves.stet, backup.stet | The rules for what's kept, what a save's digests cover, the browser's storage, and the copy that outlasts a kill |
| cast.stet, catalog.stet, wording.stet | The collectors, the lots, and how rules are put into words |
| views/, art/ | The screens, and the SVG drawings |

It uses Stet's look, icons, dialog, shortcuts, toasts and tooltips, and extra/data_table for the lots in the results. It leaves that for the timelines, which are strips of symbols with no columns to sort or filter, and leaves widgets/tabs, since the sale needs every collector's notes in view at once. It leaves storage's `:unsent` area for a backup of its own, since that would move the saves to where an earlier version can't share them.
