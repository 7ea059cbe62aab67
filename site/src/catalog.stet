// What's for sale. Prices are in pounds.
import json { Json }
import random
import ./rules/bidder { Bidder }
import ./rules/evening { sale_lot_count }
import ./rules/programme { Programme }
import ./rules/score

pub table Item | title: Str                   | opening: Int | raise: Int {
  pike         | "A pike with a grudge"       | 40           | 15
  vase         | "A vase, nearly Ming"        | 300          | 75
  clock        | "A clock, right twice daily" | 120          | 30
  portrait     | "Somebody's great-aunt"      | 200          | 50
  globe        | "A globe, largely guesswork" | 150          | 40
  gramophone   | "A haunted gramophone"       | 90           | 25
}

pub Item is Json

// Only a bid that was caught raises the price.
pub fn Item.price(self, caught: Int) -> Int { @opening + caught * @raise }

// What the lots fetched in all. One with no bid caught goes unsold.
pub fn takings(items: [Item], bidders: [Bidder]) -> Int {
  var total = 0
  for at, item in items {
    caught = score.of_lot(bidders, at + 1).caught
    if caught > 0 { total += item.price(caught) }
  }

  total
}

pub fn choose(programme: Programme, seed: u32) -> List<Item> {
  var rng = random.stream(programme.source(seed), 2)
  rng.sample(Item.all, sale_lot_count)
}

pub fn pounds(amount: Int) -> Text { "£{amount.with_commas()}" }
