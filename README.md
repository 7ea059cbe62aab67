# Was That a Bid

A deduction game in a web page. You're the new auctioneer, and you've lost the book of private bidding signals. The collectors rub noses, fold glasses and cough, and each has a secret rule, such as "bids with the second gesture after a nose rub".

1. **Watch.** Play or step through up to five practice lots. Click a collector to stop the room and ask whether their last gesture was a bid. That costs 1 patience, or 2 if you asked about the gesture before it too. A clerk tells you how evenly the signals that still fit are split. Excuse anyone that you're done with, and their turns are skipped.
2. **Deduce.** Pick a theory in your notes. It's penciled in under the gesture timeline, and any answer that it clashes with is marked.
3. **Sell.** Run three real lots, and click each collector while their bid stands. A wrong call cancels out a catch, and a perfect sale wins three gavels. Your fee is commission plus tips, and each evening has a best fee to beat.

There are five evenings, which build from 12 possible signals to 88, with gestures that arm, cancel and disguise a bid. The keys are 1 to 3 for the collectors, P to play or pause, S to step, N for the next lot and ? for help. The browser keeps your latest game of each evening, your best gavels and your best fee, and a game's address gives a friend the same collectors and secrets.

    stet run --watch    # serves it at http://127.0.0.1:8080
    stet test           # runs the tests, a few of which need Chromium
    stet prove          # proves the claims
    stet release        # writes the site to site/dist

It's written in Stet and needs Node 22.15 or later to build. Stet's pages are experimental, and this one has been tried only in Chromium.

## Excusing a collector
- In practice, each seat has an "Excuse" button. It's free, stops the room and can't be undone. It asks first if more than one signal fits them and they have patience left.
- **Nobody can be excused until they've made their eight gestures of the first lot.** That lot is where they show every kind of signal that they have, and the sale uses no kind that practice never showed. Until then the button is dimmed, and pressing it says why.
- An excused collector makes no more gestures in practice, can't be asked, and gains no more rows. You can still edit their theory.
- Their turns take no time. The others keep their gestures and order, even if somebody then moves twice running, and a lot ends once each of them has made eight.
- With everyone excused, there's no next lot, and the sale can be opened. The advice and the warning before the sale don't count on anyone who's excused.
- Everyone is back for the sale, and tips for the patience that they left with.

## The sale
- **Bids.** A lot has four or five bids with two collectors, and six or seven with three. Everyone bids, and nobody bids twice running, caught or not.
- **Prices.** The lots open at £100, £200 and £300, and a raise is half of that. Calls count in the order that you make them. The first catch leads at the opening price, and each later one takes the lead and adds a raise, unless that collector already leads. A wrong call takes off a raise, down to the opening price, and the lead stays.
- **The reserve** is one raise above the opening price with two collectors, and three with three. At the hammer, a lot at or above it goes to the leader, and any other fetches nothing.
- **Commission** is a tenth of a sold lot's price, or a fifth if it ran nonstop: by Play, at any pace, from its first gesture to the hammer. Step ends that, and so does anything that stops the room partway.
- **Tips.** Each collector tips £10 for each patience left from practice, unless you miss a bid of theirs or call them wrongly.

## The rules that it keeps
The proofs are about the game in site/src/rules, for every seed and every run of moves, and about the saves in site/src/season.stet. They stop at the values that it hands to the page, and they don't rule out a panic.

**Whether a bid stands depends only on that collector's recorded gestures and fixed rule.**
- Proved: the timelines, from which the page takes every answer and mark, have just the gestures that were made, in the script's order. Each answer in practice and each mark in the sale is decided by that collector's secret and their gestures so far in that lot. A gesture in practice has no mark unless you asked about it.
- Proved: each style of rule bids exactly where a separate, plain definition says. A collector who hasn't moved hasn't bid, and the gesture after a cancel or a veto is never a bid.
- Proved: no move changes a rule, an earlier lot, a gesture that was made or an answer that was given. A turn moves only the collector whose turn it is, and speaking to one does nothing to another.
- Proved: each gesture of the sale can be called once, up to that collector's next gesture or the hammer. Nobody moves twice running there, and the hammer comes only after everyone's last gesture, "going once" and "going twice".
- Only tested: that the page draws those gestures and marks, which rule an entry in the book stands for (`Entry.rule`, which the claims share with the code), and that the sentence for a secret describes that rule. For all eight styles, a test plays a whole evening from the screen alone, and holds each collector to the sentence that's revealed.

**Practice is chosen to separate the rules that still fit your questions.**
- Proved: for each wrong rule that fits your answers when a practice lot is drawn up, that collector's script has a gesture at which a question would rule it out. The script is played in full unless you open the sale or excuse them partway. Nobody who's excused gets another. You may not have the patience left to ask, and two wrong rules may still answer alike.
- Proved: each answer is recorded, and rules out just the rules that would have answered otherwise. The rules that still fit are exactly those in the evening's book that agree with all your answers, and the true one is always among them.
- Proved: the clerk counts just those rules, and a theory has no clashes exactly when it agrees with every answer.
- Only tested: which rules are in each evening's book, how the secrets are dealt, how many clashes a wrong theory has, and that the search prefers scripts which tell the wrong rules from each other too.
- Checked at run time: that a collector's secret is in the book, as they're seated.

**Practice varies, so a regular still has to ask.** A lot's pattern is its gestures, lettered in the order in which they first appear, such as ABCDBACA.
- Only tested: over seeds 1 to 1,000 of each evening, no pattern is the first lot of more than one in ten of any style's collectors. The same goes for the second lot with nothing asked, a third after one question, and the first of the sale. At most one collector in twenty repeats their first lot in the second.
- Only tested: each style's lots of the sale are at least as varied as an even draw from 1,000 patterns. They measure 1,100 to 2,400, and were 1,200 to 2,600 before bids had to alternate.
- The limit: a lot that's chosen to expose a secret will always hint at it. With all 88 signals in play, only 42 of the 2,795 patterns can expose a plain collector, and 93 an armed one. Someone who worked those out could narrow a secret down without asking.

**The sale uses no kind of signal that practice never showed.** A kind of signal is the part that a gesture plays: a bid, an arming, a cancel, a canceled bid, a decoy, a mask going on or off, a disguised bid, a bid that also arms, or a mere fidget.
- Proved: each gesture in the sale is of a kind that the same collector really made in practice, whether or not you asked about it. Each gesture's kind is the one that a separate, plain definition gives.
- Proved: the first practice lot shows every kind that a collector's rule can give, and the sale can't open until it's been played in full. Nor can a collector be excused until they've played their part of it.

**Excusing one collector never changes another's patience, recorded gestures or answers.**
- Proved: an excuse leaves every other collector just as they were, takes no turn, and drops only that collector's turns to come. The others' keep their order, and a practice lot is over exactly when those who remain have each made eight gestures.
- Proved: anyone who has played their first lot can be excused in practice, once. From then on, no move changes their patience or their practice notes, or undoes the excuse. With everyone excused, the one move left is to open the sale, where everyone makes eight gestures in each lot.
- Proved: there's never said to be more to learn unless somebody who isn't excused is unsolved and has patience. That it's said whenever there is more is only tested, as is the advice.
- Proved: each move that can be made, an excuse included, is turned into a saved move that stands for it and no other.
- Only tested: that later lots and the sale are just what they'd have been if you had ignored that collector instead, that a game with no excuses is as it always was, and when the page asks first.

**Nobody bids against themselves, and a flawless lot is sold.**
- Proved: each lot of the sale is played in full, and has four or five bids with two collectors and otherwise six or seven. Everyone bids, and whatever you call, no bid is from whoever made the last one in that lot. That's checked on every lot, since lots are drawn until one passes. That the search ends is only tested, for every two or three styles.
- Proved: calling every bid of a lot as it's made, and nothing else, leaves it with a buyer at the hammer.
- Only tested, over seeds 1 to 1,000 of each evening: gestures and turns are the same whether you call everything or nothing, and everyone who can cancel, veto or disguise a bid does so in their sale.

**Prices and the fee are as "The sale" says, and give no bid away.**
- Proved: each lot has its opening price, raise and reserve, and each call moves that lot's price and lead as described. A price never goes below the opening, and rises only when a catch takes the lead from someone else. The buyer is the leader, exactly when the reserve is met.
- Proved: no turn changes a price or a lead. A tip is the same whichever gesture the collector has just made, until it's called or no longer stands.
- Proved: each tip, each commission given whether its lot ran nonstop, and that the fee is their sum and never negative.
- Only tested: which lots ran nonstop, the takings, when the results say that you've beaten your best, and that the page shows these figures.

**Questions cost patience, and the score is fair.**
- Proved: in practice, a question about a collector's latest gesture is answered if you haven't yet asked it, they have the patience and they aren't excused. It costs 1, or 2 if you asked about their gesture before it in that lot. A refused question costs nothing, and patience never goes below zero or comes back.
- Proved: a gesture is caught exactly when you called it and it was a bid, and is a wrong call when you called it and it wasn't. A bid that you didn't call is missed once it no longer stands, and no sooner. The score of the sale counts just those marks.
- Proved: each gavel takes a third of the bids, after a catch is taken off for each wrong call. You win three exactly when you've called every bid and nothing else.

**A saved game comes back exactly as it was played, or not at all.** A save is a seed, a list of moves, which are played again, and the lots that ran nonstop. It also has a digest of what the player had at the start and after each move: the collectors, secrets, gestures, turn, answers, patience, excuses, item for sale, price, lead and commission. If any digest comes out differently, or it has none, the save is out of date. There's no version number.
- Checked each time that a save is opened, or arrives from another tab: that its digests match. Each is 32 bits, so a change to a single moment could slip by once in four billion.
- Only tested: that the digests cover all of those things, that a save which isn't out of date comes back whole, and that nothing of one that is gets shown.
- An unfinished game that's out of date is kept until you choose "Start it again", or "Start the new game" for another seed. "Not now" goes to the foyer. A finished one is replaced without asking. Best results, settings and other evenings' games stay.
- site/src/deals.tests pins 40 whole games of each evening, so that you know when an edit will cost players their saves. Their practice is pinned apart from their sales. Saves from before there were fees still resume if they're in practice, and are out of date if they reached the sale.

**A link deals the same collectors and secrets, and only for its own evening.**
- Proved: the masked ball and the midnight sale, which have one book, never start their random draws from the same number, whatever their seeds.
- Only tested: that their games are then unrelated, and that the first four evenings keep the collectors and secrets that their seeds have always had. A link has no digest, so its lots may change from one version to the next.

**An unfinished game isn't lost unless you give it up.**
- Proved: no save puts another game in the place of an unfinished one. Nor does it take back or change a saved move of the same seed, or its digest, unless that game is both finished and out of date. Every other save is accepted, except over an unfinished game that lacks digests, and neither the best gavels nor the best fee ever falls. The proofs stop short of the browser's storage, and don't keep your theories from being replaced.
- Proved: giving up a game drops just that one, and is done only after a yes in a dialog. That the dialog asks about that game is only tested.
- Only tested: that each move is saved, and that tabs with the same game open keep in step. If two tabs save within a few milliseconds, one's save may be missing until its next move.
- A tab that's still open on a version without digests drops them from every game when it saves, which puts those games out of date. One on the version before fees drops the best fees in the same way, and puts out of date any game that has earned a fifth.
- A tab that's still on the version before excuses keeps them when it saves, since they're written as a kind of move that it knows. If that tab opens such a game, it calls it out of date, and reloading the tab mends that.
- If the browser's storage is full, the page says so and plays on. If another tab saves in the meantime, this one may be unable to save again, even once there's room.

Everything else about the screens, the clock and the keys is only tested, and so is the warning before the sale while a question could still teach you something. Patience doesn't guarantee a solution: a simulated careful player is tested to pin down at least nine secrets in ten. Nobody has listened to the sounds.

## Choices where the brief was silent
- Every lot starts afresh, so nothing stays armed or masked from the one before.
- A bid stands until that collector's next gesture, or the hammer. A canceling gesture stops a bid that's on its way, and never takes back one that stood.
- You can ask only about a collector's latest gesture.
- An excused collector keeps the row of the lot that they left, even if it's empty. "Keep them", or an excuse that's refused, leaves the room stopped.
- "Nobody bids twice running" is within a lot. Whoever bid last in one may bid first in the next.
- A collector who hasn't canceled, vetoed or disguised a bid in the first two lots of the sale, and can, does so in the third.
- The sale opens once the first practice lot is over. It can be paused and stepped like practice, so it doesn't take quick hands, though that costs the fifth.
- Only the tab that started a lot can run it nonstop. A second tab that looks on says that the fifth is lost until the hammer, when it shows what was earned. Playing on or editing a theory there stops the first.
- A fee is recorded with the gavels, when you go to the results. An evening's first fee beats nothing, and nor does a tie.
- One game of each evening is kept. If a link, Back or Restart opens another while that one is unfinished, you choose between them. A finished game is replaced without asking.
- The foyer doesn't play saves again, so it has a Resume button for an unfinished game that's out of date too. Opening it asks the question.
- An edit that changes only gestures which are still to come leaves a save good.
- A key that's held down counts once.
- On a laptop, the portraits shrink as practice goes on, so that every row and the styles of theory stay in view. The rest of the editor may take a scroll, with the collector's name held above it. In a shorter window the earlier rows scroll away.

## The code

| In site/src | What it has |
|-|-|
| rules/ | The game, with no vars or views. Start with signals.stet, then practice.stet, bidder.stet and evening.stet. The sale's rules are in bidding.stet, auction.stet and fee.stet |
| session.stet | The evening being played, and its clock |
| season.stet, sight.stet, saves.stet | The rules for what's kept, what a save's digests cover, and the browser's storage |
| cast.stet, catalog.stet, wording.stet | The collectors, the lots, and how rules are put into words |
| views/, art/ | The screens, and the SVG drawings |

It uses Stet's look, icons, dialog, shortcuts, toasts and tooltips, and extra/data_table for the lots in the results. It leaves that for the timelines, which are strips of symbols with no columns to sort or filter, and leaves widgets/tabs, since the sale needs every collector's notes in view at once.
