// One collector's evening: their secret, their patience, and everything that they've done.
import random { Rng }
import ./book { Entry, has_kind }
import ./practice { lot_length, shows }
import ./sale
import ./signals { Habit, Rule, Signal }
import ./track {
  Beat, Track, Verdict, carries_on, is_marked_from, is_practice_record, is_sale_record,
}

pub type Bidder {
  pub readonly secret: Entry,
  // The rules that the secret could be, before any question is asked.
  pub readonly book: List<Entry>,
  pub readonly patience: Int,
  pub readonly practice_lots: List<Track> = [],
  pub readonly sale_lots: List<Track> = [],
  // From the rest of practice. This stays true once they're back for the sale.
  pub readonly is_excused: Bool = false,
}
  claim @book.has(@secret)
  // Nobody is asked more than they'll put up with.
  claim @patience >= 0
  // The sale uses no kind of signal that practice never showed.
  claim every lot in @sale_lots {
    every made in 1..=lot.script.size {
      was_shown(@secret.rule(), @practice_lots, @secret.rule().signal(lot.script[..made]))
    }
  }
  // Each practice lot has a whole script, and no hammer.
  claim every lot in @practice_lots { lot.script.size == lot_length and not lot.is_closed }
  // The first one has every kind of signal that the collector's rule can give.
  claim every signal: Signal {
    if @practice_lots.first() is some(first) and has_kind(@secret.style, signal) {
      shows(first.script, @secret.rule(), signal)
    }
  }
  // Nobody leaves before they've shown them all.
  claim if @is_excused { @practice_lots.first()?.marks.size == lot_length }
  claim every method { keeps_record(old self, self) }

// The rule and the book never change, nothing that's recorded is rewritten, and patience never
// comes back. Once the sale has begun, practice is left just as it ended. So it is once they're
// excused, which can't be undone, and they keep the patience that they left with.
pub spec fn keeps_record(was: Bidder, now: Bidder) -> Bool {
  now.secret == was.secret
    and now.book == was.book
    and now.patience <= was.patience
    and keeps_lots(was.practice_lots, now.practice_lots)
    and keeps_lots(was.sale_lots, now.sale_lots)
    and (was.sale_lots.is_empty() or now.practice_lots == was.practice_lots)
    and if was.is_excused {
      now.is_excused and now.practice_lots == was.practice_lots and now.patience == was.patience
    }
}

// Only the last lot can change, and only by carrying on.
spec fn keeps_lots(was: [Track], now: [Track]) -> Bool {
  now.size >= was.size and every at, lot in was {
    if at == was.size - 1 { carries_on(lot, now[at]) } else { now[at] == lot }
  }
}

// Whether the last of these lots is still open, with a latest gesture that hasn't been spoken to.
spec fn has_open_gesture(lots: [Track]) -> Bool {
  lot = lots.last() else return false
  not lot.is_closed and lot.marks.size > 0 and not lot.marks[lot.marks.size - 1]
}

// A question costs 2 if the gesture before this one was asked about, and otherwise 1.
spec fn fair_cost(lots: [Track]) -> Int {
  lot = lots.last() else return 1
  if lot.marks.size >= 2 and lot.marks[lot.marks.size - 2] { 2 } else { 1 }
}

// Whether the latest gesture in these lots has gained a mark, and nothing else has happened to
// them.
spec fn gained_mark(was: [Track], now: [Track]) -> Bool {
  last = was.size - 1
  last >= 0
    and now.size == was.size
    and now[..last] == was[..last]
    and is_marked_from(was[last], now[last])
}

// A question is owed an answer if it's practice, they haven't been excused, the gesture is a new
// one, and it can be paid for.
pub spec fn owes_answer(bidder: Bidder) -> Bool {
  bidder.sale_lots.is_empty()
    and not bidder.is_excused
    and has_open_gesture(bidder.practice_lots)
    and bidder.patience >= fair_cost(bidder.practice_lots)
}

// All that a question does: it's paid for, and it's recorded.
pub spec fn has_answered(was: Bidder, now: Bidder) -> Bool {
  now.patience == was.patience - fair_cost(was.practice_lots)
    and gained_mark(was.practice_lots, now.practice_lots)
    and now.sale_lots == was.sale_lots
    and now.is_excused == was.is_excused
}

// A call has to be taken once for each gesture of the sale, up to the next one or the hammer.
pub spec fn owes_call(bidder: Bidder) -> Bool { has_open_gesture(bidder.sale_lots) }

// All that a call does: it's recorded, and costs nothing.
pub spec fn has_been_called(was: Bidder, now: Bidder) -> Bool {
  now.patience == was.patience
    and now.is_excused == was.is_excused
    and gained_mark(was.sale_lots, now.sale_lots)
}

// A gesture that was only planned hasn't been shown.
fn was_shown(rule: Rule, lots: [Track], signal: Signal) -> Bool {
  claim result == any lot in lots {
    any made in 1..=lot.marks.size { rule.signal(lot.script[..made]) == signal }
  }

  lots.any(lot => rule.signals(lot.gestures()).has(signal))
}

// The gestures that have been made in the last of these lots.
pub spec fn recorded(lots: [Track]) -> [Habit] {
  lot = lots.last() else return []
  lot.script[..lot.marks.size]
}

pub fn Bidder.new(secret: Entry, take book: List<Entry>, patience: Size) -> Bidder {
  require book.has(secret)
  claim result.secret == secret and result.book == old book and result.patience == patience
  claim result.practice_lots.is_empty() and result.sale_lots.is_empty() and not result.is_excused

  Bidder { secret, book, patience }
}

// Whether a rule would have given all the answers that the player has had.
pub fn Bidder.fits(self, rule: Rule) -> Bool {
  claim result == every lot in @practice_lots {
    every at, is_asked in lot.marks {
      if is_asked {
        rule.stands(lot.script[..at + 1]) == @secret.rule().stands(lot.script[..at + 1])
      }
    }
  }

  @practice_lots.all(lot => lot.agrees(rule, @secret.rule()))
}

// How many of those answers a rule would have given the other way.
pub fn Bidder.clash_count(self, rule: Rule) -> Int {
  claim result >= 0 and (result == 0) == @fits(rule)

  var count = 0
  for done, beats in @practice_timeline() {
    invariant count >= 0
    invariant (count == 0)
      == every lot in @practice_lots[..done] { lot.agrees(rule, @secret.rule()) }

    spec lot = @practice_lots[done]
    spec before = count
    prove beats.map(beat => beat.habit) == lot.script[..lot.marks.size]
    for at, signal in track.read_by(beats, rule) {
      invariant count >= before
      invariant (count == before) == every earlier in 0..at {
        if lot.marks[earlier] {
          rule.stands(lot.script[..earlier + 1]) == @secret.rule().stands(lot.script[..earlier + 1])
        }
      }

      if beats[at].clashes_with(signal) { count += 1 }
    }
  }

  count
}

pub fn Bidder.suspects(self) -> List<Entry> {
  claim every entry: Entry {
    result.has(entry) == (@book.has(entry) and @fits(entry.rule()))
  }

  // No run of questions can lead the player away from the truth.
  claim result.has(@secret)

  @book.filter(entry => @fits(entry.rule()))
}

// How many suspects would make the latest gesture a bid, and how many wouldn't.
pub fn Bidder.split(self) -> (Int, Int) {
  claim if not @practice_lots.is_empty() {
    gestures = recorded(lots_in_play(self))
    result.0 == @book.count(entry => @fits(entry.rule()) and entry.rule().stands(gestures))
      and result.1
        == @book.count(entry => @fits(entry.rule()) and not entry.rule().stands(gestures))
  }

  lot = @current_lot() else return (0, 0)
  suspects = @suspects()
  for_bid = suspects.count(suspect => suspect.rule().stands(lot.gestures()))
  (for_bid, suspects.size - for_bid)
}

fn Bidder.shown(self) -> List<Signal> {
  Signal.all.filter(signal => was_shown(@secret.rule(), @practice_lots, signal))
}

// Whether these lots are as they were, with one more in which nothing has happened yet.
spec fn gained_lot(was: [Track], now: [Track]) -> Bool {
  now.size == was.size + 1
    and now[..was.size] == was
    and now[was.size].marks.is_empty()
    and not now[was.size].is_closed
}

// Whether, for each wrong rule that fits the answers so far, the script has a gesture at which a
// question would rule it out.
pub spec fn separates_suspects(script: [Habit], bidder: Bidder) -> Bool {
  every entry in bidder.book {
    (suspect, secret) = (entry.rule(), bidder.secret.rule())
    if suspect != secret and bidder.fits(suspect) {
      any made in 1..=script.size {
        suspect.stands(script[..made]) != secret.stands(script[..made])
      }
    }
  }
}

// All that a new practice lot does.
pub spec fn has_begun_practice_lot(was: Bidder, now: Bidder) -> Bool {
  if was.is_excused { return now == was }
  now.patience == was.patience
    and not now.is_excused
    and now.sale_lots.is_empty()
    and gained_lot(was.practice_lots, now.practice_lots)
    and separates_suspects(now.practice_lots[was.practice_lots.size].script, was)
}

pub fn Bidder.begin_practice_lot(edit self, edit rng: Rng) {
  require @sale_lots.is_empty()
  claim has_begun_practice_lot(old self, self)

  // A script is drawn even if they're excused, so that everyone else's luck stays the same.
  script = practice.plan(@secret, @suspects(), @shown(), edit rng)
  if not @is_excused { @practice_lots.push(Track(script)) }
}

// Whether their first practice lot has been played in full.
pub spec fn is_rehearsed(bidder: Bidder) -> Bool {
  bidder.practice_lots.first() is some(first) and first.marks.size == lot_length
}

// Whether they've been excused, and aren't yet back for the sale.
pub fn Bidder.is_away(self) -> Bool { @is_excused and @sale_lots.is_empty() }

// Their first lot is where they show all their signals, and the sale may use any of those.
pub fn Bidder.can_be_excused(self) -> Bool {
  claim result == (@sale_lots.is_empty() and not @is_excused and is_rehearsed(self))

  @sale_lots.is_empty() and not @is_excused and @practice_lots.first()?.marks.size == lot_length
}

pub fn Bidder.excuse(edit self) {
  proved require @can_be_excused()
  claim has_been_excused(old self, self)

  @is_excused = true
}

// All that an excuse does: it's recorded, and costs nothing.
pub spec fn has_been_excused(was: Bidder, now: Bidder) -> Bool {
  now.is_excused
    and now.patience == was.patience
    and now.practice_lots == was.practice_lots
    and now.sale_lots == was.sale_lots
}

// Whether a lot has a whole script, with a bid to catch.
pub spec fn is_worth_selling(lot: Track, rule: Rule) -> Bool {
  lot.script.size == lot_length and sale.has_bid(rule, lot.script)
}

// Whether a script uses only kinds of signal that they made in practice.
pub spec fn suits_sale(script: [Habit], bidder: Bidder) -> Bool {
  rule = bidder.secret.rule()
  every made in 1..=script.size {
    was_shown(rule, bidder.practice_lots, rule.signal(script[..made]))
  }
}

// A script that they could play in the next lot of the sale. If it's the last, and they've yet to
// cancel, veto or disguise a bid in the sale, it's one in which they do.
pub fn Bidder.propose_sale_script(self, is_last: Bool, edit rng: Rng) -> List<Habit> {
  claim suits_sale(result, self)
  claim if is_rehearsed(self) { result.size == lot_length }

  (rule, shown) = (@secret.rule(), @shown())
  due = shown.filter(signal => {
    is_last and signal is :canceled_bid | :disguised_bid and not was_shown(rule, @sale_lots, signal)
  })

  sale.plan(rule, shown, edit rng, due: due)
}

// All that a new lot of the sale does.
pub spec fn has_begun_sale_lot(was: Bidder, now: Bidder) -> Bool {
  now.patience == was.patience
    and now.is_excused == was.is_excused
    and now.practice_lots == was.practice_lots
    and gained_lot(was.sale_lots, now.sale_lots)
}

pub fn Bidder.begin_sale_lot(edit self, script: List<Habit>) {
  proved require suits_sale(script, self)
  claim has_begun_sale_lot(old self, self) and @sale_lots[@sale_lots.size - 1].script == script

  @sale_lots.push(Track(script))
}

pub fn Bidder.current_lot(self) -> read Track? {
  if @sale_lots.is_empty() { @practice_lots.last() } else { @sale_lots.last() }
}

// The lots of the part of the evening that they've got to.
pub spec fn lots_in_play(bidder: Bidder) -> [Track] {
  if bidder.sale_lots.is_empty() { bidder.practice_lots } else { bidder.sale_lots }
}

// All that a turn does: the next gesture in the script is made, if the lot is open and has one.
pub spec fn has_moved(was: Bidder, now: Bidder) -> Bool {
  (before, after) = (lots_in_play(was), lots_in_play(now))
  now.patience == was.patience
    and now.is_excused == was.is_excused
    and now.practice_lots.size == was.practice_lots.size
    and now.sale_lots.size == was.sale_lots.size
    and if before.last() is some(lot) {
      can_move = not lot.is_closed and lot.marks.size < lot.script.size
      after[after.size - 1].marks == (if can_move { lot.marks + [false] } else { lot.marks })
        and after[after.size - 1].is_closed == lot.is_closed
    }
}

pub fn Bidder.make_gesture(edit self) {
  proved require not @is_away()
  claim has_moved(old self, self)

  if not @sale_lots.is_empty() {
    @sale_lots[@sale_lots.size - 1].advance()
  } else if not @practice_lots.is_empty() {
    @practice_lots[@practice_lots.size - 1].advance()
  }
}

// All that the hammer does: the lot is closed as it stands.
pub spec fn has_heard_hammer(was: Bidder, now: Bidder) -> Bool {
  last = was.sale_lots.size - 1
  now.patience == was.patience
    and now.is_excused == was.is_excused
    and last >= 0
    and now.sale_lots.size == was.sale_lots.size
    and now.sale_lots[last].marks == was.sale_lots[last].marks
    and now.sale_lots[last].is_closed
}

pub fn Bidder.close_sale_lot(edit self) {
  claim if not (old @sale_lots).is_empty() { has_heard_hammer(old self, self) }

  if not @sale_lots.is_empty() { @sale_lots[@sale_lots.size - 1].close() }
}

// Asking about two gestures running is badgering, and costs double. A lot separates the suspects so
// well that otherwise the player could just ask about all of the first one.
pub fn Bidder.question_cost(self) -> Int {
  claim 1 <= result <= 2 and result == fair_cost(@practice_lots)

  if @practice_lots.last() is some(lot) and lot.was_previous_marked() { 2 } else { 1 }
}

pub fn Bidder.can_be_asked(self) -> Bool {
  claim result == owes_answer(self)

  lot = @practice_lots.last() else return false
  @sale_lots.is_empty() and not @is_excused and lot.can_mark() and @patience >= @question_cost()
}

// Asks whether a bid stands. The answer is none if they can't be asked now.
pub fn Bidder.ask(edit self) -> Bool? {
  claim (result is none) == not (old self).can_be_asked()
  claim if result is some(answer) {
    answer == @secret.rule().stands(recorded(old @practice_lots))
      and @patience == old @patience - (old self).question_cost()
  } else {
    identical(self, old self)
  }

  claim if result is not none { has_answered(old self, self) }

  // Patience is never spent for nothing. The answer is there in the timeline, and it rules out just
  // those rules that would have answered otherwise.
  claim if result is some(answer) {
    @current_beats().last()?.verdict == if answer { Verdict.bid } else { Verdict.no_bid }
  }

  claim every rule: Rule {
    if result is some(answer) {
      @fits(rule) == ((old self).fits(rule) and rule.stands(recorded(@practice_lots)) == answer)
    }
  }

  if not @can_be_asked() { return none }
  @patience -= @question_cost()
  edit lot = @practice_lots[@practice_lots.size - 1]
  lot.mark()
  @secret.rule().stands(lot.gestures())
}

pub fn Bidder.can_be_called(self) -> Bool {
  claim result == owes_call(self)

  lot = @sale_lots.last() else return false
  lot.can_mark()
}

// Takes a bid from them in the sale, and says whether one stood. It's none if they can't be called
// now.
pub fn Bidder.call(edit self) -> Bool? {
  claim (result is none) == not (old self).can_be_called()
  claim if result is some(is_caught) {
    is_caught == @secret.rule().stands(recorded(old @sale_lots)) and not @can_be_called()
  } else {
    identical(self, old self)
  }

  claim if result is not none { has_been_called(old self, self) }

  // A bid that's called in time is always shown as caught.
  claim if result is some(is_caught) {
    @current_beats().last()?.verdict == if is_caught { Verdict.caught } else { Verdict.wrong_call }
  }

  if not @can_be_called() { return none }
  edit lot = @sale_lots[@sale_lots.size - 1]
  lot.mark()
  @secret.rule().stands(lot.gestures())
}

pub fn Bidder.practice_timeline(self) -> List<List<Beat>> {
  // The page shows these, so they have to be read by the collector's own rule.
  claim result.size == @practice_lots.size
  claim every at, lot in @practice_lots { is_practice_record(result[at], lot, @secret.rule()) }

  @practice_lots.map(lot => lot.practice_beats(@secret.rule()))
}

pub fn Bidder.sale_timeline(self) -> List<List<Beat>> {
  claim result.size == @sale_lots.size
  claim every at, lot in @sale_lots { is_sale_record(result[at], lot, @secret.rule()) }

  @sale_lots.map(lot => lot.sale_beats(@secret.rule()))
}

// What they've done in the lot that's under way.
pub fn Bidder.current_beats(self) -> List<Beat> {
  claim match (@sale_lots.last(), @practice_lots.last()) {
    (some(lot), _) => is_sale_record(result, lot, @secret.rule())
    (none, some(lot)) => is_practice_record(result, lot, @secret.rule())
    (none, none) => result.is_empty()
  }

  lot = @current_lot() else return []
  if @sale_lots.is_empty() {
    lot.practice_beats(@secret.rule())
  } else {
    lot.sale_beats(@secret.rule())
  }
}
