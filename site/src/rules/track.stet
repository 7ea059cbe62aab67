// One collector's part in one lot: what they'll do, how far they've got, and where the player
// spoke.
import ./signals { Habit, Rule, Signal }

// What the timeline says about one gesture. The first three are for practice, and the rest for the
// sale.
pub type Verdict = unmarked | bid | no_bid | caught | missed | wrong_call

pub data Beat { habit: Habit, verdict: Verdict }

// Whether the player was told something other than what this signal would mean.
pub fn Beat.clashes_with(self, signal: Signal) -> Bool {
  @verdict == (if signal.is_bid { Verdict.no_bid } else { Verdict.bid })
}

// The part that each beat would play under a rule.
pub fn read_by(beats: [Beat], rule: Rule) -> List<Signal> {
  rule.signals(beats.map(beat => beat.habit))
}

pub type Track {
  pub readonly script: List<Habit>,
  // One for each gesture that's been made. It's true if the player asked about it, or called it.
  pub readonly marks: List<Bool> = [],
  pub readonly is_closed: Bool = false,
}
  claim @marks.size <= @script.size

pub fn Track.new(take script: List<Habit>) -> Track { Track { script } }

// The gestures that have been made so far.
pub fn Track.gestures(self) -> [Habit] { @script[..@marks.size] }

pub fn Track.advance(edit self) {
  // What's been recorded is never rewritten.
  claim @script == old @script and (@marks == old @marks or @marks == old @marks + [false])

  if not @is_closed and @marks.size < @script.size { @marks.push(false) }
}

pub fn Track.close(edit self) { @is_closed = true }

// Only the latest gesture can be marked, and only once.
pub fn Track.can_mark(self) -> Bool { not @is_closed and @marks.last() == false }

pub fn Track.was_previous_marked(self) -> Bool { @marks.get(@marks.size - 2) == true }

pub fn Track.mark(edit self) {
  require @can_mark()
  claim @script == old @script and @marks == (old @marks)[..@marks.size - 1] + [true]

  @marks[@marks.size - 1] = true
}

// Whether the two rules give the same answer to every question that was asked here.
pub fn Track.agrees(self, one: Rule, other: Rule) -> Bool {
  claim result == every at, is_marked in @marks {
    if is_marked {
      one.stands(@script[..at + 1]) == other.stands(@script[..at + 1])
    }
  }

  for at, is_marked in @marks {
    if is_marked and one.stands(@script[..at + 1]) != other.stands(@script[..at + 1]) {
      return false
    }
  }

  true
}

// In practice, the player learns nothing of a gesture without asking.
pub fn Track.practice_beats(self, rule: Rule) -> List<Beat> {
  claim result.size == @marks.size
  claim every at, beat in result { (beat.verdict == :unmarked) == not @marks[at] }
  claim every at, beat in result {
    (beat.verdict == :bid) == (@marks[at] and rule.stands(@script[..at + 1]))
  }

  List.filled_by(@marks.size, at => Beat {
    habit: @script[at],
    verdict: practice_verdict(@marks[at], rule.stands(@script[..at + 1])),
  })
}

// In the sale, a bid is missed once the collector moves again or the hammer falls.
pub fn Track.sale_beats(self, rule: Rule) -> List<Beat> {
  claim result.size == @marks.size
  claim every at, beat in result {
    (beat.verdict == :caught) == (@marks[at] and rule.stands(@script[..at + 1]))
  }

  claim every at, beat in result {
    (beat.verdict == :wrong_call) == (@marks[at] and not rule.stands(@script[..at + 1]))
  }

  // A bid that can still be called is never given away, or held against the player.
  claim if @can_mark() { result[result.size - 1].verdict == :unmarked }

  // Once the hammer has fallen, every bid is accounted for.
  claim every at, beat in result {
    if @is_closed {
      (beat.verdict is :caught | :missed) == rule.stands(@script[..at + 1])
    }
  }

  List.filled_by(@marks.size, at => Beat {
    habit: @script[at],
    verdict: sale_verdict(
      @marks[at],
      rule.stands(@script[..at + 1]),
      @is_closed or at + 1 < @marks.size,
    ),
  })
}

table practice_verdict(is_asked: Bool, is_bid: Bool) -> Verdict {
  true  | true  => :bid
  true  | false => :no_bid
  false | _     => :unmarked
}

table sale_verdict(is_called: Bool, is_bid: Bool, is_past: Bool) -> Verdict {
  true  | true  | _    => :caught
  true  | false | _    => :wrong_call
  false | true  | true => :missed
  false | _     | _    => :unmarked
}
