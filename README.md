# Was That a Bid

A deduction game in a web page. You're the new auctioneer, and you've lost the book of private bidding signals. The collectors rub noses, fold glasses and cough, and each has a secret rule, such as "bids with the second gesture after a nose rub".

1. **Watch.** Play or step through up to five practice lots. Click a collector to stop the room and ask whether their last gesture was a bid. That costs 1 patience, or 2 if you asked about the gesture before it too. A clerk tells you how evenly the signals that still fit are split.
2. **Deduce.** Pick a theory in your notes. It's penciled in under the gesture timeline, and any answer that it clashes with is marked.
3. **Sell.** Run three real lots, and click each collector while their bid stands. A wrong call cancels out a catch, and a perfect sale wins three gavels.

There are five evenings, which build from 12 possible signals to 88, with gestures that arm, cancel and disguise a bid. The keys are 1 to 3 for the collectors, P to play or pause, S to step, N for the next lot and ? for help. The browser keeps your latest game of each evening and your best result, and a game's address gives a friend the same collectors and secrets.

    stet run --watch    # serves it at http://127.0.0.1:8080
    stet test           # runs the tests, a few of which need Chromium
    stet prove          # proves the claims
    stet release        # writes the site to site/dist

It's written in Stet and needs Node 22.15 or later to build. Stet's pages are experimental, and this one has been tried only in Chromium.

## The rules that it keeps

**Whether a bid stands depends only on that collector's recorded gestures and fixed rule.**
- Proved: every answer in practice and every call in the sale is decided by the collector's rule and the gestures that they've made so far in that lot. No move changes a rule, and speaking to one collector does nothing to another.
- Proved: each style of rule bids exactly where a separate, plain definition says. A collector who hasn't moved hasn't bid, and the gesture after a cancel or a veto is never a bid.
- Only tested: that the sentences on the page match those definitions, and that the gesture drawn is the one recorded.

**Practice is chosen to separate the rules that still fit your questions.**
- Proved: for each wrong rule that fits your answers when a practice lot is drawn up, that lot's script has a gesture at which a question would rule it out.
- Proved: the rules that still fit are exactly those in the evening's book that agree with all your answers, and the true one is always among them.
- Only tested: that every script is played in full, and that the search prefers those which tell the wrong rules from each other too.

**The sale uses no kind of signal that practice never showed.** A kind of signal is the part that a gesture plays: a bid, an arming, a cancel, a canceled bid, a decoy, a mask going on or off, a disguised bid, a bid that also arms, or a mere fidget.
- Proved: each gesture in the sale is of a kind that the same collector really made in practice, whether or not you asked about it.
- Only tested: that the first practice lot shows every kind that a collector has, and that each lot of the sale is full and has a bid from everyone.

**Questions cost patience, and the score is fair.**
- Proved: an answer costs 1 or 2 patience, a refused question costs nothing, and patience never goes below zero. A gesture can't be called twice.
- Proved: a gesture is marked as caught only if you called it and it was a bid, and once a lot is closed, every bid is marked as caught or missed. Three gavels take at least one catch, no misses and no wrong calls.
- Only tested: when a question costs 2, adding up the marks, the prices, the clerk's count and the clashes.

Everything about the screens, the clock, the keys and saving is only tested. Patience doesn't guarantee a solution: a simulated careful player is tested to pin down at least nine secrets in ten. Nobody has listened to the sounds.

## Choices where the brief was silent
- Every lot starts afresh, so nothing stays armed or masked from the one before.
- A bid stands until that collector's next gesture, or the hammer. A canceling gesture stops a bid that's on its way, and never takes back one that stood.
- You can ask only about a collector's latest gesture.
- The sale opens once the first practice lot is over. It can be paused and stepped like practice, so it doesn't take quick hands.

## The code

| In site/src | What it has |
|-|-|
| rules/ | The game, with no vars or views. Start with signals.stet, then practice.stet, bidder.stet and evening.stet |
| session.stet, saves.stet | The evening being played and its clock, and what the browser keeps |
| cast.stet, catalog.stet, wording.stet | The collectors, the lots, and how rules are put into words |
| views/, art/ | The screens, and the SVG drawings |

It uses Stet's look, icons, dialog, shortcuts, toasts and tooltips. It leaves extra/data_table, since a timeline is a strip of symbols with no columns to sort or filter, and widgets/tabs, since the sale needs every collector's notes in view at once.
