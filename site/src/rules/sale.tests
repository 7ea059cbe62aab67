import random
import ./book { Entry }

test "a sale's lot is full, and has a bid to catch" (secret: Entry, seed: u8) {
  var rng = random.new(seed)
  script = plan(secret.rule(), Signal.all, edit rng)
  expect script.size == 8
  expect secret.rule().signals(script).any(signal => signal.is_bid)
}

test "a collector who never canceled in practice doesn't in the sale" (seed: u8) {
  var rng = random.new(seed)
  rule = Rule.cancellable(:a, :b, :c)
  signals = rule.signals(plan(rule, [:fidget, :arm, :bid], edit rng))
  expect signals.size == 8 and signals.has(:bid)
  expect signals.all(signal => signal is :fidget | :arm | :bid)
}

test "a script stops short sooner than use a new signal" {
  var rng = random.new(1)
  expect plan(:following(:a), [:arm], edit rng) == [:a]
  expect plan(:plain(:a), [], edit rng).is_empty()
}
