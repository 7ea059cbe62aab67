// One collector's part in one lot: what they'll do, how far they've got, and where the player
// spoke.
import json { Json }
import ./signals { Habit, Rule, Signal }

// What the timeline says about one gesture. The first three are for practice, and the rest for the
// sale.
pub type Verdict = unmarked | bid | no_bid | caught | missed | wrong_call
pub Verdict is Json

pub data Beat { habit: Habit, verdict: Verdict }
pub Beat is Json

// Whether the player was told something other than what this signal would mean.
pub fn Beat.clashes_with(self, signal: Signal) -> Bool {
  claim result == (@verdict is :bid | :no_bid and (@verdict == :bid) != signal.is_bid)

  @verdict == (if signal.is_bid { Verdict.no_bid } else { Verdict.bid })
}

// The part that each beat would play under a rule.
pub fn read_by(beats: [Beat], rule: Rule) -> List<Signal> {
  claim result.size == beats.size
  claim every at, signal in result {
    signal == rule.signal(beats.map(beat => beat.habit)[..at + 1])
  }

  rule.signals(beats.map(beat => beat.habit))
}

pub type Track {
  pub readonly script: List<Habit>,
  // One for each gesture that's been made. It's true if the player asked about it, or called it.
  pub readonly marks: List<Bool> = [],
  pub readonly is_closed: Bool = false,
}
  claim @marks.size <= @script.size
  claim every method { carries_on(old self, self) }

// What's been recorded is never rewritten. The script stays, no gesture or mark is taken back, only
// the latest gesture can gain a mark, and nothing happens once the lot is closed.
pub spec fn carries_on(was: Track, now: Track) -> Bool {
  now.script == was.script
    and now.marks.size >= was.marks.size
    and (every at, was_marked in was.marks {
      now.marks[at] == was_marked or (at == was.marks.size - 1 and not was_marked)
    })
    and (not was.is_closed or now == was)
}

// The lot once its latest gesture has been asked about or called, and nothing else has happened.
pub spec fn is_marked_from(was: Track, now: Track) -> Bool {
  now.script == was.script
    and now.is_closed == was.is_closed
    and was.marks.size > 0
    and now.marks == was.marks[..was.marks.size - 1] + [true]
}

pub fn Track.new(take script: List<Habit>) -> Track { Track { script } }

// The gestures that have been made so far.
pub fn Track.gestures(self) -> [Habit] { @script[..@marks.size] }

pub fn Track.advance(edit self) {
  spec can_move = not old @is_closed and old @marks.size < old @script.size
  claim @marks == if can_move { old @marks + [false] } else { old @marks }
  claim @is_closed == old @is_closed

  if not @is_closed and @marks.size < @script.size { @marks.push(false) }
}

pub fn Track.close(edit self) { @is_closed = true }

// Only the latest gesture can be marked, and only once.
pub fn Track.can_mark(self) -> Bool { not @is_closed and @marks.last() == false }

pub fn Track.was_previous_marked(self) -> Bool { @marks.get(@marks.size - 2) == true }

pub fn Track.mark(edit self) {
  require @can_mark()
  claim is_marked_from(old self, self)

  @marks[@marks.size - 1] = true
}

// Whether the two rules give the same answer to every question that was asked here.
pub fn Track.agrees(self, one: Rule, other: Rule) -> Bool {
  claim result == every at, is_marked in @marks {
    if is_marked {
      one.stands(@script[..at + 1]) == other.stands(@script[..at + 1])
    }
  }

  for at, is_marked in @marks {
    if is_marked and one.stands(@script[..at + 1]) != other.stands(@script[..at + 1]) {
      return false
    }
  }

  true
}

// Whether these beats are a true record of a practice lot, for a collector with this rule. They
// have the gestures that were made, and a true answer wherever the player asked, but nowhere else.
pub spec fn is_practice_record(beats: [Beat], lot: Track, rule: Rule) -> Bool {
  beats.size == lot.marks.size and every at, beat in beats {
    (is_asked, is_bid) = (lot.marks[at], rule.stands(lot.script[..at + 1]))
    beat.habit == lot.script[at]
      and (beat.verdict == :unmarked) == not is_asked
      and (beat.verdict == :bid) == (is_asked and is_bid)
      and (beat.verdict == :no_bid) == (is_asked and not is_bid)
  }
}

// The same for a lot of the sale, where a bid stands until the next gesture or the hammer.
pub spec fn is_sale_record(beats: [Beat], lot: Track, rule: Rule) -> Bool {
  beats.size == lot.marks.size and every at, beat in beats {
    (is_called, is_bid) = (lot.marks[at], rule.stands(lot.script[..at + 1]))
    can_still_call = at == beats.size - 1 and not lot.is_closed
    beat.habit == lot.script[at]
      and (beat.verdict == :caught) == (is_called and is_bid)
      and (beat.verdict == :wrong_call) == (is_called and not is_bid)
      and (beat.verdict == :missed) == (is_bid and not is_called and not can_still_call)
      and beat.verdict is not :bid | :no_bid
  }
}

// In practice, the player learns nothing of a gesture without asking.
pub fn Track.practice_beats(self, rule: Rule) -> List<Beat> {
  claim is_practice_record(result, self, rule)

  List.filled_by(@marks.size, at => Beat {
    habit: @script[at],
    verdict: practice_verdict(@marks[at], rule.stands(@script[..at + 1])),
  })
}

// In the sale, a bid is missed once the collector moves again or the hammer falls.
pub fn Track.sale_beats(self, rule: Rule) -> List<Beat> {
  claim is_sale_record(result, self, rule)

  // A bid that can still be called is never given away, or held against the player.
  claim if @can_mark() { result[result.size - 1].verdict == :unmarked }

  // Once the hammer has fallen, every bid is accounted for.
  claim every at, beat in result {
    if @is_closed {
      (beat.verdict is :caught | :missed) == rule.stands(@script[..at + 1])
    }
  }

  List.filled_by(@marks.size, at => Beat {
    habit: @script[at],
    verdict: sale_verdict(
      @marks[at],
      rule.stands(@script[..at + 1]),
      @is_closed or at + 1 < @marks.size,
    ),
  })
}

table practice_verdict(is_asked: Bool, is_bid: Bool) -> Verdict {
  true  | true  => :bid
  true  | false => :no_bid
  false | _     => :unmarked
}

table sale_verdict(is_called: Bool, is_bid: Bool, is_past: Bool) -> Verdict {
  true  | true  | _    => :caught
  true  | false | _    => :wrong_call
  false | true  | true => :missed
  false | _     | _    => :unmarked
}
