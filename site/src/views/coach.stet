// A line of advice that sees a new player through the first evening's practice.
import icons { Icon }
import ../rules/fee
import ../session { session }

pub view Coach(game: session) {
  <p class="coach"><Icon name={icons.lightbulb}/>{advice(game)}</p>
}

fn advice(game: session) -> Text {
  evening = game.evening
  has_asked = evening.bidders.any(bidder => bidder.patience < evening.programme.patience)
  if not has_asked and not evening.is_room_empty() {
    if evening.scene() == :waiting {
      return "Each collector has one secret signal. Press Play, or Step for one gesture at a time."
    }

    return "Click a collector to ask about their last gesture. You learn most when the clerk's odds are near even."
  }

  for seat, bidder in evening.bidders {
    if bidder.suspects() is [only] and game.theory(seat)?.rule() != only.rule() {
      return "One signal fits {game.collectors[seat].title}. Pick the style that's left, then the gesture that explains the answers."
    }
  }

  if evening.has_more_to_learn() {
    return "Each answer can rule out some signals. Keep asking until just one fits, but each patience that's left is a £{fee.tip_per_patience} tip."
  }

  if evening.allows(:open_sale) {
    "That's all you can learn. Open the sale when you're ready."
  } else {
    "That's all you can learn. Play out this lot, and then open the sale."
  }
}
