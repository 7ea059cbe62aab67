// What a collector's gestures mean. Nothing here knows about time, luck or the rest of the room, so
// an answer can depend only on the rule and the gestures that are passed in.
import json { Json }

// Every collector has four habits. Which gesture each one is, such as a cough, is up to the cast.
pub type Habit = a | b | c | d
pub Habit is Json

// To the player, `following` is "Next", `alternate` is "Decoy" and `covered` is "Vetoed". These
// names stay, since they go into the digests of every save.
pub type Rule =
  | plain(sign: Habit)
  | following(cue: Habit)
  | delayed(cue: Habit)
  | alternate(sign: Habit)
  | armed(arm: Habit, sign: Habit)
  | covered(sign: Habit, cover: Habit)
  | cancellable(arm: Habit, sign: Habit, cancel: Habit)
  | disguised(sign: Habit, mask: Habit, stand_in: Habit)

pub Rule is Json

// The kinds of signal, which are the parts that one gesture can play under a rule.
pub table Signal | is_bid: Bool {
  fidget         | false
  bid            | true
  arm            | false
  bid_and_arm    | true
  decoy          | false
  cancel         | false
  canceled_bid   | false
  mask           | false
  unmask         | false
  disguised_bid  | true
}

// Whether a bid stands after these gestures, which are all that one collector has done in one lot.
pub fn Rule.stands(self, gestures: [Habit]) -> Bool {
  claim result == is_bid_by_the_book(self, gestures)

  not gestures.is_empty() and @signal(gestures).is_bid
}

// The part that the last of these gestures plays.
pub fn Rule.signal(self, gestures: [Habit]) -> Signal {
  claim result == kind_by_the_book(self, gestures)

  habit = gestures.last() else return :fidget
  before = gestures[..gestures.size - 1]

  match self {
    :plain(sign) => if habit == sign { :bid } else { :fidget }
    :following(cue) => countdown(is_due: before.last() == cue, is_cue: habit == cue)
    :delayed(cue) => countdown(is_due: before.get(before.size - 2) == cue, is_cue: habit == cue)
    :alternate(sign) if habit == sign => if is_odd(before, sign) { :bid } else { :decoy }
    :armed(arm, sign) if habit == sign => if is_armed(before, arm, sign) { :bid } else { :decoy }
    :armed(arm, _) if habit == arm => :arm
    :covered(sign, cover) if habit == sign => if before.last() == cover {
      :canceled_bid
    } else {
      :bid
    }
    :covered(_, cover) if habit == cover => :cancel
    :cancellable(arm, sign, cancel) => cancellable(before, habit, arm, sign, cancel)
    :disguised(sign, mask, stand_in) => disguised(before, habit, sign, mask, stand_in)
    else => :fidget
  }
}

// The part that each of these gestures plays, in turn.
pub fn Rule.signals(self, gestures: [Habit]) -> List<Signal> {
  claim result.size == gestures.size
  claim every at, signal in result { signal == @signal(gestures[..at + 1]) }

  List.filled_by(gestures.size, at => @signal(gestures[..at + 1]))
}

table countdown(is_due: Bool, is_cue: Bool) -> Signal {
  true  | true  => :bid_and_arm
  true  | false => :bid
  false | true  => :arm
  false | false => :fidget
}

fn cancellable(before: [Habit], habit: Habit, arm: Habit, sign: Habit, cancel: Habit) -> Signal {
  is_live = before.last_where(it => it == arm or it == sign or it == cancel) == arm
  if habit == sign {
    if is_live { return :bid }
    return if is_armed(before, arm, sign) { :canceled_bid } else { :decoy }
  }

  if habit == arm { :arm } else if habit == cancel and is_live { :cancel } else { :fidget }
}

fn disguised(before: [Habit], habit: Habit, sign: Habit, mask: Habit, stand_in: Habit) -> Signal {
  is_masked = is_odd(before, mask)
  if is_masked and habit == stand_in { return :disguised_bid }
  if habit == sign {
    return if is_masked { :decoy } else { :bid }
  }

  if habit != mask { return :fidget }
  if is_masked { :unmask } else { :mask }
}

fn is_armed(gestures: [Habit], arm: Habit, sign: Habit) -> Bool {
  gestures.last_where(it => it == arm or it == sign) == arm
}

fn is_odd(gestures: [Habit], habit: Habit) -> Bool { gestures.count(it => it == habit) % 2 == 1 }

// Each rule as the page words it for the player.
spec fn is_bid_by_the_book(rule: Rule, gestures: [Habit]) -> Bool {
  now = gestures.size - 1
  if now < 0 { return false }

  match rule {
    :plain(sign) => gestures[now] == sign
    :following(cue) => now >= 1 and gestures[now - 1] == cue
    :delayed(cue) => now >= 2 and gestures[now - 2] == cue
    :alternate(sign) => gestures[now] == sign and gestures.count(it => it == sign) % 2 == 0
    :armed(arm, sign) => gestures[now] == sign and any start in 0..now {
      gestures[start] == arm and every at in start + 1..now { gestures[at] != sign }
    }
    :covered(sign, cover) => gestures[now] == sign and (now == 0 or gestures[now - 1] != cover)
    :cancellable(arm, sign, cancel) => gestures[now] == sign and any start in 0..now {
      gestures[start] == arm
        and every at in start + 1..now { gestures[at] != sign and gestures[at] != cancel }
    }
    :disguised(sign, mask, stand_in) => {
      is_masked = gestures[..now].count(it => it == mask) % 2 == 1
      gestures[now] == (if is_masked { stand_in } else { sign })
    }
  }
}

// Each kind of signal in plain terms. This shares nothing with the code that it checks.
spec fn kind_by_the_book(rule: Rule, gestures: [Habit]) -> Signal {
  now = gestures.size - 1
  if now < 0 { return :fidget }
  habit = gestures[now]

  if is_bid_by_the_book(rule, gestures) {
    return match rule {
      :following(cue) | :delayed(cue) if habit == cue => :bid_and_arm
      :disguised(_, mask, _) if gestures[..now].count(it => it == mask) % 2 == 1 => :disguised_bid
      else => :bid
    }
  }

  match rule {
    // A sign that's no bid was canceled if it would otherwise have been one, and else is a decoy.
    :covered(sign, _) if habit == sign => :canceled_bid
    :cancellable(arm, sign, _) if is_bid_by_the_book(:armed(arm, sign), gestures) => :canceled_bid
    :alternate(sign) | :armed(_, sign) | :cancellable(_, sign, _) | :disguised(sign, _, _)
      if habit == sign => :decoy

    :following(arm) | :delayed(arm) | :armed(arm, _) | :cancellable(arm, _, _) if habit == arm =>
      :arm

    // A veto always counts as a cancel, but the other kind only does if it has a bid to stop.
    :covered(_, cover) if habit == cover => :cancel
    :cancellable(arm, sign, cancel)
      if habit == cancel and any start in 0..now {
        gestures[start] == arm
          and every at in start + 1..now { gestures[at] != sign and gestures[at] != cancel }
      } => :cancel

    // The mask goes on the first time, comes off the second, and so on.
    :disguised(_, mask, _) if habit == mask => {
      if gestures.count(it => it == mask) % 2 == 1 { :mask } else { :unmask }
    }
    else => :fidget
  }
}

// Nobody buys a lot just by sitting still.
pub proof fn stillness_is_no_bid(rule: Rule) { claim not rule.stands([]) }

// Whatever came before, a collector who has just canceled can't be held to the next gesture.
pub proof fn canceling_works(gestures: [Habit], arm: Habit, sign: Habit, cancel: Habit) {
  require arm != cancel and gestures.size >= 2 and gestures[gestures.size - 2] == cancel
  claim not Rule.cancellable(arm, sign, cancel).stands(gestures)
  claim not Rule.covered(sign, cancel).stands(gestures)
}

// A player who goes by the kinds that are penciled in isn't misled about the next gesture. Once the
// mask is on, only the stand-in bids, and once it's off, only the sign does.
pub proof fn masks_work(gestures: [Habit], sign: Habit, mask: Habit, stand_in: Habit) {
  require gestures.size >= 2

  rule = Rule.disguised(sign, mask, stand_in)
  (previous, habit) = (rule.signal(gestures[..gestures.size - 1]), gestures[gestures.size - 1])
  claim if previous == :mask { rule.stands(gestures) == (habit == stand_in) }
  claim if previous == :unmask { rule.stands(gestures) == (habit == sign) }
}

// Nor are they misled by an arming, since the sign is a bid if it comes next.
pub proof fn arming_works(gestures: [Habit], arm: Habit, sign: Habit, cancel: Habit) {
  require gestures.size >= 2 and gestures[gestures.size - 1] == sign

  claim every rule in [Rule.armed(arm, sign), :cancellable(arm, sign, cancel)] {
    if rule.signal(gestures[..gestures.size - 1]) == :arm { rule.stands(gestures) }
  }
}
