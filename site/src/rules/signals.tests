import ./helpers { bids, habits }

fn parts(rule: Rule, letters: Str) -> List<Signal> { rule.signals(habits(letters)) }

test "each style of rule bids where its wording says" {
  expect bids(:plain(:a), habits("abaacd")) == "!.!!.."
  expect bids(:following(:a), habits("babcaad")) == "..!..!!"
  expect bids(:delayed(:a), habits("abcdaabcd")) == "..!...!!."
  expect bids(:alternate(:a), habits("abaaacaa")) == "..!.!..!"
  expect bids(:armed(:a, :b), habits("bacdbbaabb")) == "....!...!."
  expect bids(:covered(:a, :b), habits("abaabca")) == "!..!..!"
  expect bids(:cancellable(:a, :b, :c), habits("adbbacbcab")) == "..!......!"
  expect bids(:disguised(:a, :b, :c), habits("acbacdcbca")) == "!...!.!..!"
}

test "a sign that isn't armed is a decoy, and one that was called off is a canceled bid" {
  expect parts(:cancellable(:a, :b, :c), "bcacbbab")
    == [:decoy, :fidget, :arm, :cancel, :canceled_bid, :decoy, :arm, :bid]
  expect parts(:covered(:a, :b), "baac") == [:cancel, :canceled_bid, :bid, :fidget]
  expect parts(:armed(:a, :b), "bacb") == [:decoy, :arm, :fidget, :bid]
}

test "a disguise goes on and comes off" {
  expect parts(:disguised(:a, :b, :c), "cbacba")
    == [:fidget, :mask, :decoy, :disguised_bid, :unmask, :bid]
}

test "a cue can be the bid that an earlier cue set up" {
  expect parts(:delayed(:a), "abacd") == [:arm, :fidget, :bid_and_arm, :fidget, :bid]
  expect parts(:following(:a), "aab") == [:arm, :bid_and_arm, :bid]
}
