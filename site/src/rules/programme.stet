// The five evenings of the season, and how their secrets are dealt.
import json { Json }
import random { Rng }
import ./book { Entry, Style }

// Each evening's book has every style up to its hardest.
pub table Programme | seat_count: Size | hardest: Style | patience: Size | has_clerk: Bool {
  attic             | 2                | :delayed       | 8              | true
  manor             | 2                | :armed         | 11             | true
  museum            | 3                | :cancellable   | 14             | true
  masque            | 3                | :disguised     | 14             | true
  midnight          | 3                | :disguised     | 14             | false
}

pub Programme is Json

pub fn Programme.styles(self) -> List<Style> {
  Style.all.filter(style => Int(style) <= Int(@hardest))
}

pub fn Programme.next(self) -> Programme? { Programme.all.get(Int(self) + 1) }

// The number that all of a game's luck is drawn from. The midnight sale has the masked ball's
// book, so it takes numbers that no link's seed reaches.
pub fn Programme.source(self, seed: u32) -> Int {
  if self == :midnight { Int(seed) + 0x1_0000_0000 } else { seed }
}

// Two evenings with one book could deal the same game, so no link to one has the other's luck.
pub proof fn no_link_deals_another_evening(
  one: Programme,
  other: Programme,
  seed: u32,
  other_seed: u32,
) {
  require one != other and one.hardest == other.hardest
  claim one.source(seed) != other.source(other_seed)
}

// A secret for each seat. No two are of one style, and somebody always has the hardest.
pub fn Programme.deal(self, edit rng: Rng) -> List<Entry> {
  var pile = book.entries(@styles())
  rng.shuffle(edit pile)
  pile.sort_by(entry => entry.style != @hardest)

  var secrets = List<Entry>()
  for entry in pile {
    if not secrets.any(secret => secret.style == entry.style) { secrets.push(entry) }
  }

  secrets.truncate(@seat_count)
  rng.shuffle(edit secrets)
  secrets
}
