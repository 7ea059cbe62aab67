// What's for sale. Prices are in pounds.
import json { Json }
import random
import ./rules/auction { Auction }
import ./rules/evening { sale_lot_count }
import ./rules/programme { Programme }

pub table Item | title: Str {
  pike         | "A pike with a grudge"
  vase         | "A vase, nearly Ming"
  clock        | "A clock, right twice daily"
  portrait     | "Somebody's great-aunt"
  globe        | "A globe, largely guesswork"
  gramophone   | "A haunted gramophone"
}

pub Item is Json

// A lot of the sale that has come up. Its number counts from 1.
pub data Lot { number: Int, item: Item, auction: Auction }

pub fn choose(programme: Programme, seed: u32) -> List<Item> {
  var rng = random.stream(programme.source(seed), 2)
  rng.sample(Item.all, sale_lot_count)
}

pub fn pounds(amount: Int) -> Text { "£{amount.with_commas()}" }
