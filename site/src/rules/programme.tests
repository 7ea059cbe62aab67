import random

test "every seat gets a different style from the evening's book" (programme: Programme, seed: u32) {
  var rng = random.new(seed)
  styles = programme.deal(edit rng).map(secret => secret.style)
  expect styles.size == programme.seat_count and Set.of(styles).size == styles.size
  expect styles.has(programme.hardest)
  expect styles.all(style => programme.styles().has(style))
}

test "the book grows through the season" {
  expect Programme.all.map(programme => book.entries(programme.styles()).size)
    == [12, 28, 64, 88, 88]
  expect Programme.attic.next() == :manor and Programme.midnight.next() is none
}
