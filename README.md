# Was That a Bid

This is a deduction game in a web page, for one player who likes working out a hidden rule from a few questions. You're the new auctioneer, and you've lost the book of private bidding signals. Each fidgeting collector has a secret rule, such as "bids with the second gesture after a nose rub".

## Run it

You need Stet, Node 22.15 or later, and Chromium for some of the tests.

    stet run --watch    # serves the game at http://127.0.0.1:8080
    stet test           # runs the tests, which takes about ten minutes
    stet test --scripts # also runs the scripts in test/
    stet prove          # proves the claims
    stet release        # writes the site to site/dist

Stet's pages are experimental. This one has been tried only in Chromium, and nobody has listened to its sounds.

## Play it

Choose one of the five evenings in the foyer. They build from 12 possible signals to 88, with gestures that arm, cancel and disguise a bid.

1. **Watch** up to five practice lots. Click a collector to stop the room and ask whether their latest gesture was a bid, which spends their patience. On every evening but the last, a clerk says how many of the signals that still fit would make it one.
2. **Deduce** each rule, and pick a theory in your notes. It's penciled in under the timeline of gestures, and any answer that it clashes with is marked.
3. **Sell** three real lots, and click each collector while their bid stands. You win up to three gavels and a fee, and each evening has a best fee to beat.

The keys are 1 to 3 for the collectors, P to play or pause, S to step, N for the next lot and ? for help. A key that's held down counts once.

With the game running, this gets you a first answer.

1. Open http://127.0.0.1:8080/?evening=attic&seed=1, which seats Colonel Bagshot and Professor Rao.
2. Press S five times. The professor has now tweaked a tie and folded glasses twice, and the clerk says "3 in 12 that it's a bid".
3. Press 2 to ask. The professor says "A bid. Full marks." and goes from 8 patience to 7. Your notes go from "12 signals fit" to "3 signals fit".

## The rules

The first three are those of SPEC.md. A proof holds for every seed and every run of moves, with these limits.

- The proofs cover site/src/rules and site/src/season.stet. What the page draws and says, its clock, its keys and its storage are only tested.
- The deal is only tested: how many collectors there are, which secrets they get, and which rules are in each evening's book of signals. So is which rule each entry stands for, since the claims and the code share `Entry.rule`.
- No proof rules out a panic.

### Whether a bid stands depends only on that collector's recorded gestures and fixed rule

Nothing stays armed or masked from one lot to the next. A bid stands until that collector's next gesture or the hammer. A cancel stops a bid that's on its way, and never takes back one that stood.

These are proved.
- A timeline has just the gestures that were made, in order, and in practice marks only those that you asked about. That collector's secret and their gestures so far in the lot decide each answer and mark.
- Each style of rule bids exactly where a separate, plain definition says. A collector who hasn't moved hasn't bid, and the gesture after a cancel or a veto is never a bid.
- No move changes a rule, an earlier lot, a gesture that was made or an answer that was given. A turn moves only the collector whose turn it is, and speaking to one or excusing them does nothing to another.

It's only tested that the sentence for a secret describes its rule.

### Practice is chosen to separate the rules that still fit your questions

These are proved.
- For each wrong rule that fits when a practice lot begins, that lot has a gesture at which a question would rule it out, if you stay for it and have the patience. Two wrong rules may still answer alike.
- Each answer is recorded, and the rules that still fit are exactly those in the book that agree with all your answers. The true one is always among them, given a check as each collector is seated that it's in the book.
- The clerk counts just those rules, and a theory has no clashes exactly when it agrees with every answer.

These are only tested.
- A wrong theory shows the right number of clashes, and lots that also tell the wrong rules apart are preferred.
- Lots vary, so a regular still has to ask. Over 1,000 seeds of each evening, at most one in ten of a style's collectors share a pattern of gestures, such as ABCDBACA, in any of the first three practice lots (with one question, before the third) or the first of the sale. At most one in twenty repeats their first lot next. A style's lots of the sale vary as much as an even draw from 1,000 patterns.
- Somebody always has the evening's hardest style, and no two collectors share one. The page doesn't tell you this, and its counts don't use it.

A lot that's chosen to expose a secret also hints at it. Knowing which lots each rule can be dealt narrows the masked ball's 88 signals to about 7 from the first lot alone.

### The sale uses no kind of signal that practice never showed

A kind of signal is the part that a gesture plays: a bid, an arming, a cancel, a canceled bid, a decoy, a mask going on or off, a disguised bid, a bid that also arms, or a mere fidget.

These are proved.
- Each gesture in the sale is of a kind that the same collector really made in practice, whether or not you asked about it. A separate, plain definition gives each gesture's kind.
- The first practice lot shows every kind that a collector's rule can give. Nobody can be excused until they've made its eight gestures, and the sale can open only once it's over.

### Questions cost patience

It's proved that in practice you can ask once about a collector's latest gesture, and no other, if they have the patience and aren't excused. That costs 1, or 2 if you asked about their gesture before it in that lot. A refused question costs nothing, and patience never goes below zero or comes back.

It's only tested that a careful player has enough patience to pin down nine secrets in ten. A solution isn't guaranteed.

### You can excuse a collector from the rest of practice

These are proved.
- Anyone who has played their first lot can be excused. It's free, takes no turn and can't be undone. From then on, nothing changes their patience or their practice timeline.
- Only their turns are dropped. The others keep their order, even if somebody then moves twice running, and a lot is over exactly when those who remain have each made eight gestures.
- With everyone excused, the one move left is to open the sale, where everyone is back and makes eight gestures in each lot.
- The game finds more to learn only if somebody who isn't excused is unsolved and has patience.

These are only tested.
- Later lots and the sale are just what they'd have been if you had ignored that collector. They keep the row of the lot that they left, even if it's empty, and you can still edit their theory.
- "Excuse" stops the room, even if nobody goes. It asks first if more than one signal fits them and they have patience left. Until it can be used it's dimmed, and pressing it says why.
- The game always finds more to learn when there is more. The advice and the warning before the sale go by that.

### Nobody bids against themselves, and a flawless lot is sold

The sale can be paused and stepped like practice, so it doesn't take quick hands.

These are proved.
- Each lot is played in full, and nobody moves twice running. The hammer comes only after everyone's last gesture, "going once" and "going twice". Each gesture can be called once, up to that collector's next gesture or the hammer.
- A lot has four or five bids with two collectors, and six or seven with three. Everyone bids, and nobody twice running within a lot, whatever you call. This is checked on every lot, since lots are drawn until one passes.
- Calling every bid of a lot as it's made, and nothing else, leaves it with a buyer.

These are only tested.
- A lot that passes that check is found for every two or three styles.
- Over 1,000 seeds of each evening, the gestures and turns are the same whether you call everything or nothing. Everyone who can cancel, veto or disguise a bid does so, in the third lot if not before.

### Your calls decide the prices, the fee and the gavels

These are proved.
- A call is a catch if the gesture was a bid, and otherwise a wrong call. A bid that you didn't call is missed once it no longer stands, and no sooner. The score counts just those marks.
- The lots open at £100, £200 and £300, and a raise is half of that. Calls count in the order that you make them. The first catch leads at the opening price, and each later one takes the lead and adds a raise, unless that collector already leads. A wrong call takes off a raise, down to the opening price, and the lead stays.
- The reserve is one raise above the opening price with two collectors, and three with three. A lot that meets it is sold to the leader. Any other fetches nothing, and is passed, or unsold if you caught no bid.
- Your commission is a tenth of a sold lot's price, or a fifth if it ran nonstop. Each collector tips £10 for each patience left, unless you miss a bid of theirs or call them wrongly. Your fee is the sum, and is never negative. Which lots ran nonstop is only tested.
- Nothing here gives a bid away. No gesture changes a price or a lead until you call it, and a tip doesn't show whether the latest gesture is a bid until it's called or it's too late.
- Each gavel takes a third of the bids, after a catch is taken off for each wrong call. You win three exactly when you've called every bid and nothing else.

These are only tested.
- A lot is nonstop if it runs by Play, at any pace, from its first gesture to the hammer. Step ends that, and so does anything that stops the room partway.
- Only the tab that started a lot can run it nonstop. A second tab says that the fifth is lost until the hammer, when it shows what was earned. Playing on or editing a theory there stops the first.
- The results add up the takings, record your fee and gavels, and say if you've beaten your best fee. An evening's first fee beats nothing, and nor does a tie.
- Three gavels can come with a passed lot, if you catch its bids in time but out of order.

### A link gives a friend the same collectors and secrets

It's proved that the masked ball and the midnight sale, which share a book, never get the same number to deal from.

These are only tested.
- Those two do deal from it, and get unrelated games.
- A link to any of the first four evenings has the same collectors and secrets in every version, though its lots may change.
- A link is damaged if its seed isn't a whole number from 0 to 4294967295, or its evening isn't one of the five. It then opens the foyer, says so and touches no save. A link with no seed deals seed 1.
- A finished game can be played again with its secrets known, so a best fee needn't be honest.

### An unfinished game isn't lost unless you give it up

The browser keeps your settings, and your latest game, best gavels and best fee for each evening. If a link, Back or Restart opens another game while that one is unfinished, you choose between them. A finished one is replaced without asking.

These are proved.
- Saving never replaces a game that's marked unfinished with another, or takes back or changes any of its moves. A finished game makes way only for another seed, unless it's out of date.
- A save that carries on from the one that's kept is accepted, unless that one is unfinished and has no digests. Neither the best gavels nor the best fee ever falls.
- Giving up a game drops just that one, and is done only after a yes in a dialog.

These are only tested.
- Each move, theory and result is saved, and a game is marked finished only at its results. The dialog asks about the game that's dropped, and tabs with the same game open keep in step.
- Whatever is five seconds old comes back after the browser is killed. If anything was lost, a backup in IndexedDB is put back a moment after the page next opens, which no proof covers.

You can still lose play in these ways.
- A kill can lose five seconds, or about a minute if storage is full, IndexedDB is refused or the tab was on an earlier version. The backup then replaces anything that's played, on any version, before it's put back.
- Clearing the site's data or closing a private window loses everything.
- A damaged save hides every game and best result, without a word, and the next move saves over it.
- If two tabs save within a few milliseconds, one's save may be missing until its next move.
- If storage is full, the page says so and plays on. If another tab saves in the meantime, this one may be unable to save again, even once there's room.

### A saved game comes back exactly as it was played, or not at all

A save has the seed, your moves, your theories and which lots ran nonstop. In place of a version number, it has a digest, or fingerprint, of each moment: the collectors, secrets, gestures so far, turn, answers, patience, excuses, item, price, lead and commission. Opening it plays the moves again, and it's *out of date* if its digests are missing or come out differently. A change only to gestures that are still to come spoils no save.

The digests are checked each time that a save is opened or arrives from another tab. Each is 32 bits, so a change to one moment could slip by once in four billion. It's proved that a saved move reads back as the same move, so an excuse never turns into a question.

These are only tested.
- The digests cover all of those things. A save that isn't out of date comes back whole, and nothing is shown of one that is.
- An unfinished game that's out of date still has Resume in the foyer, and is kept until you choose "Start it again" or "Start the new game". "Not now" goes back to the foyer. Best results, settings and other evenings' games stay.
- Saves from before there were fees resume if they're in practice, and are out of date if they reached the sale.

Running an earlier version can cost you saves.
- A tab on the version before excuses keeps them when it saves, but calls a game that has one out of date. Reload that tab, since "Start it again" would erase the game.
- Going back to the version before fees drops the best fees at its first save, and puts out of date any game that has earned a fifth. Going back to one without digests puts every game out of date. A tab that was only left open on one of those says that it can't save.

### The sale fits the window

None of this is proved. It's tested in Chromium, with the usual size of text, and with and without a touch screen. site/layouts.css says which layout a window gets, and why.

- In a window of at least 360 by 640 or 640 by 360, the sale needs no scrolling. Every timeline, latest gesture and "Take the bid!" shows at once, with the price and Pause. A smaller window may scroll, and so may any while "Practice notes" are open.
- A theory shows whole if there's room under its timeline, and otherwise only in "Practice notes". All of them show at 390 by 844 and at 1280 by 800.
- In any window at least 320 wide, each seat's words and buttons are whole and inside that seat, no name is overprinted, and nothing scrolls sideways. In one that's 300 high or less, the desk scrolls with the page.
- On a laptop, the portraits shrink as practice goes on, so that every row and the styles of theory stay in view. The rest of the editor may take a scroll, with the collector's name held above it. In a shorter window the earlier rows scroll away.
- A tooltip shows while the pointer rests on what it's about. A click goes through it to whatever is underneath.

## The code

Start with signals.stet, and read down the table. A .tests or .css file that's named after another file has its tests or its styles.

| In site/src/rules | The game, with no vars or views |
|-|-|
| signals.stet, book.stet | What a gesture means under a rule, and the styles of rule |
| programme.stet | The five evenings, and the deal |
| practice.stet, sale.stet | How one collector's gestures are chosen for a lot |
| track.stet, bidder.stet | The record of one collector's lot, and of their evening |
| evening.stet | A whole evening, and its moves |
| bidding.stet, drawing.stet | What makes a lot a contest, and how turns and contests are drawn |
| fair_sale.stet | The argument that bids are fair and a flawless lot sells |
| auction.stet, fee.stet, score.stet | A lot's price and outcome, the fee, and the gavels |
| variety.tests, helpers.tests | How much the lots vary, and what the rules' tests share |

| In site/src | The page |
|-|-|
| app.stet, links.stet | The choice of screen, and the links to games |
| session.stet, commands.stet | What each control does, and the keys |
| clock.stet, dialogs.stet, sound.stet | The clock and its nonstop fifth, the questions that the page asks, and the sounds |
| saved_game.stet | This tab's game, kept in step with the saves and with other tabs |
| season.stet, sight.stet | The rules for what's kept, and what a digest covers |
| saves.stet, backup.stet | The browser's storage, and the copy that outlasts a kill |
| cast.stet, catalog.stet, wording.stet | The collectors, the lots, and how rules and outcomes are put into words |
| views/ | The screens, which are foyer, saleroom and results, and their parts: top_bar, seat, placard, coach, notebook, timeline, theory, crib, desk, help, ledger and gavels |
| art/ | The SVG drawings: figure, pose, wardrobe, symbol, antique and wall |
| answers.tests, excuses.tests, fees.tests, prices.tests | The game as it's played on the page |
| layout.tests, tooltips.tests | What's in view, and what can be pressed |
| kills.tests, out_of_date.tests | What comes back after a kill, and what's done about a save that's out of date |
| old_saves.tests, old_saves/ | What each earlier version saved, and what becomes of it |
| deals.tests | Forty pinned games of each evening, which tell you when an edit will cost players their saves |
| playing.tests | What the page's tests share |

| Elsewhere | The rest of the project |
|-|-|
| site/index.html, site/public/ | The page's shell and its icon |
| site/style.css, site/layouts.css | The shared styles, and the names of the layouts |
| test/ | Scripts that kill a real Chromium and have it refuse the clipboard |
| proofs/, saved/ | The proofs that `stet prove` found, and the saved types that `stet accept` recorded |
| package.stet, .ci/run | What the page may reach, and the checks that a change has to pass |
| SPEC.md, TICKET.md, AGENTS.md, CLAUDE.md | The owner's brief, any open ticket, and how to work here |

The page uses Stet's own look, icons, dialogs, shortcuts, toasts and tooltips, and its data table for the results. Three of Stet's parts didn't fit. The timelines aren't data tables, because they're strips of symbols with nothing to sort or filter. The notebooks aren't tabs, because the sale needs them all in view at once. The backup doesn't use storage's `:unsent` area, because that would move the saves to where an earlier version couldn't share them.
