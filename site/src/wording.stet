// How rules, signals and results are put to the player.
import ./cast { Collector }
import ./catalog { pounds }
import ./rules/auction { Auction }
import ./rules/book { Style }
import ./rules/programme { Programme }
import ./rules/score { Score }
import ./rules/signals { Habit, Rule, Signal }

pub table evening_name(programme: Programme) -> Str {
  :attic    => "The Attic Clearance"
  :manor    => "The Manor House"
  :museum   => "The Museum Vault"
  :masque   => "The Masked Ball"
  :midnight => "The Midnight Sale"
}

pub table evening_blurb(programme: Programme) -> Str {
  :attic    => "Start here. Two collectors, and a bid that may come a gesture or two late."
  :manor    => "Two collectors, with decoys, and gestures that arm a bid."
  :museum   => "Three collectors, who can cancel a bid before it lands."
  :masque   => "Three collectors, and signals that change under a disguise."
  :midnight => "Every trick in the book, and the clerk has gone home."
}

pub table style_name(style: Style) -> Str {
  :plain       => "Plain"
  :following   => "Next"
  :delayed     => "Delayed"
  :alternate   => "Decoy"
  :armed       => "Armed"
  :covered     => "Vetoed"
  :cancellable => "Canceled"
  :disguised   => "Disguised"
}

// What each of a style's habits does, in the order that the style takes them.
pub table role_names(style: Style) -> List<Str> {
  :plain or :alternate   => ["Sign"]
  :following or :delayed => ["Cue"]
  :armed                 => ["Arms", "Sign"]
  :covered               => ["Sign", "Veto"]
  :cancellable           => ["Arms", "Sign", "Cancels"]
  :disguised             => ["Sign", "Mask", "Stand-in"]
}

pub fn sentence(rule: Rule, collector: Collector) -> Text {
  match rule {
    :plain(sign) => "Bids with every {name(sign, collector)}."
    :following(cue) => "Bids with the gesture right after {one(cue, collector)}."
    :delayed(cue) => "Bids with the second gesture after {one(cue, collector)}."
    :alternate(sign) => "Bids with every second {name(sign, collector)}. The others are decoys."
    :armed(arm, sign) =>
      "Arms with {one(arm, collector)}, then bids with the next {name(sign, collector)}."
    :covered(sign, cover) =>
      "Bids with every {name(sign, collector)}, except right after {one(cover, collector)}."
    :cancellable(arm, sign, cancel) =>
      "Arms with {one(arm, collector)}, then bids with the next {name(sign, collector)}, "
        + "unless {one(cancel, collector)} cancels it first."
    :disguised(sign, mask, stand_in) => "Bids with every {name(sign, collector)}, or while masked, with every {name(stand_in, collector)} instead. "
      + "Each {name(mask, collector)} puts the mask on or takes it off."
  }
}

fn name(habit: Habit, collector: Collector) -> Str { collector.gesture(habit).label }

fn one(habit: Habit, collector: Collector) -> Text {
  "{collector.gesture(habit).article} {name(habit, collector)}"
}

// The note that's penciled under a gesture that plays this part under this rule.
pub table note(signal: Signal, rule: Rule) -> Str {
  :fidget                | _              => ""
  :bid or :disguised_bid | _              => "bid"
  :arm                   | _              => "arm"
  :bid_and_arm           | _              => "bid+arm"
  :decoy                 | _              => "decoy"
  :cancel                | :covered(_, _) => "veto"
  :cancel                | _              => "cancel"
  :canceled_bid          | _              => "void"
  :mask                  | _              => "mask"
  :unmask                | _              => "unmask"
}

// What each of those notes means, and the two that mark a clash.
pub const note_key: List<(Text, Text)> = [
  ("bid", "A bid."),
  ("arm", "Sets up a later bid."),
  ("bid+arm", "A bid that also sets up another."),
  ("decoy", "The sign, at a time when it's no bid."),
  ("veto", "The very next gesture can't be a bid."),
  ("cancel", "Calls off a bid that was armed."),
  ("void", "Would have been a bid, but was vetoed or canceled."),
  ("mask", "Puts the mask on, so that the stand-in bids."),
  ("unmask", "Takes the mask off, so that the sign bids again."),
  ("bid?", "A clash: your theory says bid, but they said no."),
  ("no?", "A clash: your theory says no, but they said it was a bid."),
]

pub fn tally(score: Score) -> Text {
  "{score.caught} caught · {score.missed} missed · {score.wrong_calls} wrong"
}

// What's announced at the hammer.
pub fn outcome(auction: Auction, collectors: [Collector]) -> Text {
  match auction.outcome() {
    :sold(buyer) => "Sold to {collectors[buyer].title} for {pounds(auction.price)}!"
    :passed => "Passed at {pounds(auction.price)}. The reserve was {pounds(auction.reserve)}."
    :unsold => "Unsold. You caught no bids."
  }
}
