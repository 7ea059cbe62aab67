// A link is just a seed, and a save is a seed and a list of moves. They only mean the same evening
// for as long as a seed deals the same collectors, secrets, scripts and turns, so these tests pin
// those. If one fails, the page will notice too, and players will lose their unfinished evenings.
// So paste in the new values only if that's worth it.
import codec
import json
import sha256
import ./cast
import ./catalog
import ./rules/book { Style }
import ./rules/evening { Evening, Move, Scene }
import ./rules/programme { Programme }
import ./rules/signals { Rule }
import ./rules/track { Beat, Verdict }
import ./season
import ./sight { Sight }
import ./wording

// A whole evening's moves, in which the player speaks to the next seat along after every few turns.
// They're made without looking at the game, as a save's are.
fn moves_for(programme: Programme, practice_lot_count: Int, turns_between: Int) -> List<Move> {
  var moves = List<Move>(), turn = 0
  for lot in 1..=practice_lot_count + 3 {
    for _ in 0..8 * programme.seat_count + (if lot > practice_lot_count { 3 } else { 0 }) {
      moves.push(:advance)
      turn += 1
      if turn % turns_between == 0 {
        moves.push(:address(turn / turns_between % programme.seat_count))
      }
    }

    moves.push(if lot == practice_lot_count { :open_sale } else { :next_lot })
  }

  moves
}

table tag(verdict: Verdict) -> Str {
  :unmarked              => ""
  :bid or :caught        => "+"
  :no_bid or :wrong_call => "-"
  :missed                => "?"
}

fn written(lots: [List<Beat>]) -> Text {
  lots.map(beats => beats.map(beat => beat.habit.name + tag(beat.verdict)).join("")).join(" ")
}

// All that the seed and the moves decide.
fn transcript(programme: Programme, seed: u32, moves: [Move]) -> List<Text> {
  var evening = Evening(programme, seed), turns = ""
  for move in moves {
    evening.play(move)
    if move == :advance and evening.scene() is :gesture(seat) { turns.add("{seat}") }
    if move is :next_lot | :open_sale { turns.add(" ") }
  }

  expect evening.stage == :over
  var lines = List<Text>()
  for seat, collector in cast.invite(programme, seed) {
    bidder = evening.bidders[seat]
    roles = bidder.secret.order.habits()[..bidder.secret.style.role_count]
    lines.push(
      "{collector.name}, {bidder.secret.style.name} {roles.map(habit => habit.name).join("")}, "
        + "patience {bidder.patience}"
    )
    lines.push("practice {written(bidder.practice_timeline())}")
    lines.push("sale {written(bidder.sale_timeline())}")
  }

  for lot in turns.words() { lines.push("turns {lot}") }
  lines.push(catalog.choose(programme, seed).map(item => item.name).join(" "))
  lines
}

// Between them, these two evenings have the styles that cancel, veto and disguise a bid.
test "a saved evening at the museum comes back as it was played" {
  expect transcript(:museum, 1, moves_for(:museum, 2, 4)) == [
    "bagshot, cancellable acd, patience 10",
    "practice dacc-adcc- dadc-acbc-",
    "sale ac?cd-cadd- ac?c-abc?d-c ca-c?bad-bc",
    "rao, covered ac, patience 10",
    "practice c-adcd-aba ab-dab-bca",
    "sale a+cba?d-ba?c a?ba?b-bcab- da?a+a?cab-c",
    "marsh, armed ad, patience 10",
    "practice ada-abcd+d ccd-dcaa-d",
    "sale dab-ad?ba-d? ac-bad?a-d?d d-ad?ab-d?cd-",
    "turns 210210120201210210210120",
    "turns 120120210210210210210120",
    "turns 120201210201201021021021",
    "turns 210210120102012021021210",
    "turns 210120210210210102012012",
    "clock portrait globe",
  ]
}

test "a saved evening at the masked ball comes back as it was played" {
  expect transcript(:masque, 1, moves_for(:masque, 2, 4)) == [
    "bagshot, disguised cbd, patience 10",
    "practice dcbc-adab- cdab-adbd-",
    "sale bcd?b-c?bcc- c?bd+acba-d c?d-abd?c-bd",
    "rao, covered dc, patience 10",
    "practice d+abdc-acd cd-add+bdd",
    "sale b-cdd?d+d?bb d+ad?c-daac- cdd+abcb-d?",
    "marsh, following a, patience 10",
    "practice bca-dba-ac cbd-adac+d",
    "sale dda-a?c?cb-d c-aa?d?bc-ba b-ad?aa+d?da-",
    "turns 210210201021021012012102",
    "turns 012120210120201021021021",
    "turns 210210120120102021210210",
    "turns 102102120201012120102120",
    "turns 021021210210210102102012",
    "clock portrait globe",
  ]
}

// The last two are the largest seed that the foyer deals, and the largest that a link can have.
const seeds: List<u32> = List.filled_by(38, seed => u32(seed)) + [999_999, 4_294_967_295]

table pinned_digest(programme: Programme) -> Str {
  :attic    => "b0de7e79eee7d44c"
  :manor    => "ec05b0661a551e35"
  :museum   => "a7f2212b152c6d26"
  :masque   => "e99621f13dbb18a6"
  :midnight => "c4c45b771f7a4354"
}

// Later lots are planned from the answers so far, so each seed gets a different run of questions.
test "every evening's saves come back as they were played, however long the practice" {
  set_time_limit(120s)
  programme = each(Programme.attic, :manor, :museum, :masque, :midnight)
  var lines = List<Text>()
  for at, seed in seeds {
    lines.append(transcript(programme, seed, moves_for(programme, 1 + at % 5, 2 + at % 7)))
  }

  expect codec.hex(sha256.sha256(lines.join("\n"))[..8]) == pinned_digest(programme)
}

// Even renaming a field of Sight would put every save out of date.
test "a whole evening is saved with the digests that players' browsers have" {
  var game = season.begin(:masque, 1)
  for move in moves_for(:masque, 2, 4) { game.play(move) }
  expect codec.hex(sha256.sha256(json.encode(game.progress.digests))[..8]) == "9b2f0cd228effc4f"
}

table practice_digest(programme: Programme) -> Str {
  :attic    => "a2137a9d2a444c8a"
  :manor    => "c285c0d7eef9d57d"
  :museum   => "bc2b4fddc5dde0eb"
  :masque   => "769e93b581e60d53"
  :midnight => "e1306ff1484e5171"
}

// These values have to stay when only the sale changes.
test "every seed keeps its practice, and the digests that it's saved with" {
  set_time_limit(120s)
  programme = each(Programme.attic, :manor, :museum, :masque, :midnight)
  var digests = List<u32>()
  for at, seed in seeds {
    var game = season.begin(programme, seed)
    for move in moves_for(programme, 1 + at % 5, 2 + at % 7) {
      if move == :open_sale { break }
      game.play(move)
    }

    digests.extend(game.progress.digests)
  }

  expect codec.hex(sha256.sha256(json.encode(digests))[..8]) == practice_digest(programme)
}

test "the pinned seeds deal every style that each evening has" {
  programme = each(Programme.attic, :manor, :museum, :masque, :midnight)
  dealt =
    seeds.flat_map(seed => Evening(programme, seed).bidders.map(bidder => bidder.secret.style))
  expect Style.all.filter(style => dealt.has(style)) == programme.styles()
}

test "an old link to the masked ball seats the same collectors, with the same secrets" {
  seats = Sight(Evening(:masque, 5), 5).seats
  lines = seats.map(it => "{it.collector.title}: {wording.sentence(it.secret, it.collector)}")
  expect lines == [
    "Colonel Bagshot: Bids with every ear scratch, except right after a hat tip.",
    "Professor Rao: Arms with a yawn, then bids with the next nose rub.",
    "Lady Marsh: Bids with every cough, or while masked, with every hat tip instead. "
      + "Each glasses fold puts the mask on or takes it off.",
  ]
}

// A link has no digest, so these values have to stay even when the lots change.
test "old links to the first four evenings keep their collectors and secrets" {
  set_time_limit(120s)
  digests = [Programme.attic, :manor, :museum, :masque].map(programme => {
    seats = seeds.flat_map(seed => Sight(Evening(programme, seed), seed).seats)
    lines = seats.map(seat => "{seat.collector.name} {json.encode(seat.secret)}")
    codec.hex(sha256.sha256(lines.join("\n"))[..8])
  })

  expect digests == ["3fb37f23de6d4340", "8833724fea0980bc", "8b40a8d0d238b3dc", "c3a968c0721a5ab1"]
}

fn secrets(programme: Programme, seed: u32) -> List<Rule> {
  Evening(programme, seed).bidders.map(bidder => bidder.secret.rule())
}

test "the masked ball doesn't have the midnight sale's answers" {
  set_time_limit(120s)
  var same_count = 0
  for seed in 1..=200 {
    if secrets(:masque, u32(seed)) == secrets(:midnight, u32(seed)) { same_count += 1 }
  }

  expect same_count <= 2
}

// The claim in programme.stet doesn't say that each draw uses its source. By chance alone, two
// games have the same collectors, or the same items, once in 120.
test "two evenings with one book have nothing in common but by chance" {
  set_time_limit(120s)
  for at, one in Programme.all {
    for other in Programme.all[..at].filter(it => it.styles() == one.styles()) {
      var alike = [0; 6]
      for seed in seeds {
        (left, right) = (parts(one, seed), parts(other, seed))
        for part in 0..alike.size {
          if left[part] == right[part] { alike[part] += 1 }
        }
      }

      expect alike.filter(count => count > 2) == []
    }
  }
}

// A game's collectors, secrets, first practice lot, first lot of the sale, turns and items.
fn parts(programme: Programme, seed: u32) -> [Text; 6] {
  var evening = Evening(programme, seed), scenes = List<Scene>()
  while evening.allows(:advance) {
    evening.play(:advance)
    scenes.push(evening.scene())
  }

  evening.play(:open_sale)
  [
    json.encode(cast.invite(programme, seed)),
    json.encode(evening.bidders.map(bidder => bidder.secret.rule())),
    json.encode(evening.bidders.map(bidder => bidder.practice_lots[0].script)),
    json.encode(evening.bidders.map(bidder => bidder.sale_lots[0].script)),
    json.encode(scenes),
    json.encode(catalog.choose(programme, seed)),
  ]
}
