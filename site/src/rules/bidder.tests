import random
import ./book { Style }

fn rehearsing(secret: Entry, patience: Size, edit rng: Rng) -> Bidder {
  entries = book.entries(Style.all)
  listed = entries.first_where(entry => entry.rule() == secret.rule()) else panic("not in the book")
  var bidder = Bidder(listed, entries, patience)
  bidder.begin_practice_lot(edit rng)
  bidder
}

const armed = Entry { style: :armed, order: book.usual_order }

test "an answer costs one patience, or two straight after another, and a refusal costs nothing" {
  var rng = random.new(1)
  var bidder = rehearsing(armed, 4, edit rng)
  expect bidder.ask() is none and bidder.patience == 4
  bidder.make_gesture()
  expect bidder.ask() == false and bidder.patience == 3
  expect bidder.ask() is none and bidder.patience == 3
  bidder.make_gesture()
  expect bidder.ask() is not none and bidder.patience == 1
  bidder.make_gesture()
  expect bidder.ask() is none and bidder.patience == 1
  bidder.make_gesture()
  expect bidder.ask() is not none and bidder.patience == 0
  for _ in 0..2 { bidder.make_gesture() }
  expect bidder.ask() is none and bidder.patience == 0
}

test "asking about every gesture of one lot leaves only the secret" (secret: Entry, seed: u8) {
  var rng = random.new(seed)
  var bidder = rehearsing(secret, 15, edit rng)
  expect bidder.suspects().size == 88
  for _ in 0..8 {
    bidder.make_gesture()
    _ = bidder.ask()
  }

  expect bidder.suspects().map(entry => entry.rule()) == [secret.rule()]
}

test "a signal that was planned for practice but never made stays out of the sale" {
  var rng = random.new(1)
  var bidder = rehearsing(armed, 8, edit rng)
  bidder.make_gesture()
  seen = armed.rule().signal(bidder.practice_lots[0].gestures())
  bidder.begin_sale_lot(bidder.propose_sale_script(false, edit rng))
  expect armed.rule().signals(bidder.sale_lots[0].script) == List.filled(8, seen)
}

test "once the sale has begun, a collector can be called but not asked" {
  var rng = random.new(1)
  var bidder = rehearsing(armed, 8, edit rng)
  for _ in 0..8 { bidder.make_gesture() }
  expect bidder.call() is none
  bidder.begin_sale_lot(bidder.propose_sale_script(false, edit rng))
  bidder.make_gesture()
  expect bidder.ask() is none
  expect bidder.call() == false
  expect bidder.call() is none
  expect bidder.patience == 8
}

test "a theory is free of clashes just when it's still a suspect" (secret: Entry, asks: [Bool; 8]) {
  var rng = random.new(1)
  var bidder = rehearsing(secret, 15, edit rng)
  for is_asked in asks {
    bidder.make_gesture()
    if is_asked { _ = bidder.ask() }
  }

  expect bidder.book.filter(entry => bidder.clash_count(entry.rule()) == 0) == bidder.suspects()
}
