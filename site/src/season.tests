import random { Rng }
import ./cast { Collector, Gesture }
import ./catalog { Item }
import ./rules/auction { Auction }
import ./rules/signals { Habit }

// Makes this many moves at random, or stops at the end. It returns what the player had at each.
fn play_at_random(edit game: Game, count: Int, edit rng: Rng) -> List<Sight> {
  var sights: List<Sight> = [Sight(game.evening, game.progress.seed)]
  while sights.size <= count and not game.progress.is_over {
    choices = [Move.advance, :advance, :address(rng.below(3)), :next_lot, :open_sale]
    move = if rng.below(40) == 0 {
      Move.excuse(rng.below(3))
    } else {
      choices[rng.below(choices.size)]
    }

    if not game.evening.allows(move) { continue }
    game.play(move)
    sights.push(Sight(game.evening, game.progress.seed))
  }

  sights
}

test "a game that's saved at any point is resumed just as it stood" (
  programme: Programme,
  seed: u32,
) {
  var rng = random.new(seed)
  var game = begin(programme, seed)
  _ = play_at_random(edit game, rng.below(200), edit rng)
  Game { progress, evening } = game
  resumed = progress.resume(programme) else panic("out of date")
  expect resumed.bidders == evening.bidders and resumed.scene() == evening.scene()
  expect resumed.auctions == evening.auctions
}

type Difference =
  | collector
  | symbol
  | secret
  | gesture
  | turn
  | answer
  | patience
  | excuse
  | item
  | auction

fn other_than<T: Equal + Copy>(choices: [T], value: T) -> T {
  choices.first_where(choice => choice != value) else panic("no other choice")
}

// Changes one thing about the collector who has just moved.
fn Sight.alter(edit self, difference: Difference, mover: Int) {
  if difference == :turn { @scene = :gesture((mover + 1) % @seats.size) }
  if difference == :item { @item = other_than(Item.all, @item else :pike) }
  if difference == :auction {
    var auction = @auction else Auction(1, 2)
    auction.hear_call(other_than([0, 1], auction.leader else 0), true)
    @auction = auction
  }

  edit seat = @seats[mover]
  last = seat.beats.size - 1
  match difference {
    :collector => seat.collector = other_than(Collector.all, seat.collector)
    :symbol => seat.gestures[0] = other_than(Gesture.all, seat.gestures[0])
    :secret => seat.secret = other_than([:plain(:a), :plain(:b)], seat.secret)
    :gesture => seat.beats[last].habit = other_than(Habit.all, seat.beats[last].habit)
    :answer => seat.beats[last].verdict = other_than([:bid, :no_bid], seat.beats[last].verdict)
    :patience => seat.patience += 1
    :excuse => seat.is_excused = if seat.is_excused is none { true } else { none }
    :turn | :item | :auction => {}
  }
}

// This stands for a version of the page that dealt just one thing differently, in any lot so far.
test "a save is out of date if the player had any one thing otherwise" (
  programme: Programme,
  seed: u32,
) {
  var rng = random.new(seed)
  var game = begin(programme, seed)
  sights = play_at_random(edit game, rng.between(1, 200), edit rng)
  for difference in Difference.all {
    var at = 0
    while sights[at].scene is not :gesture(_) { at = rng.below(sights.size) }
    var sight = copy sights[at], earlier = copy game.progress
    if sight.scene is :gesture(mover) { sight.alter(difference, mover) }
    earlier.digests[at] = sight.digest()
    expect earlier.resume(programme) is none
  }
}

test "a sight has the collectors, secrets, gestures, turn and answers of its moment" {
  var evening = Evening(:masque, 5)
  for _ in 0..10 { evening.play(:advance) }
  evening.play(:address(0))
  sight = Sight(evening, 5)
  expect sight.scene == evening.scene() and sight.item is none
  expect sight.seats.map(seat => seat.collector) == [:bagshot, :rao, :marsh]
  expect sight.seats[1].gestures == [:glasses, :tie, :nose, :yawn]
  expect sight.seats[1].secret == :armed(:d, :c)
  expect sight.seats.map(seat => seat.patience) == [13, 14, 14]
  expect sight.seats.map(seat => seat.beats) == evening.bidders.map(it => it.current_beats())
}

// These are the moves of the versions before excuses.
type EarlierMove = advance | address(seat: Int) | next_lot | open_sale
EarlierMove is Json

test "an earlier version can keep a game with an excuse, and can't mistake it for one without" {
  var game = begin(:attic, 1)
  for move in List.filled(16, Move.advance) + [Move.excuse(0)] { game.play(move) }
  var progress = copy game.progress
  kept = json.encode(json.decode<List<EarlierMove>>(json.encode(progress.moves)))
  expect kept.ends_with(`"advance",{"address":-1}]`)
  progress.moves = json.decode<List<SavedMove>>(kept)
  expect progress.resume(:attic)?.bidders == game.evening.bidders

  // It passes over that move, and so expects the digest to stay as it was.
  expect progress.digests[17] != progress.digests[16]
}

// An edit may show only late in a game, so a fresh one can look just like the start of its save.
test "a save that's out of date makes way once it's over or given up, and no sooner" {
  var rng = random.new(1)
  var game = begin(:attic, 1)
  fresh = copy game.progress
  _ = play_at_random(edit game, each(30, 1000), edit rng)
  var saved = copy game.progress
  _ = play_at_random(edit game, 1, edit rng)
  further = game.progress
  saved.digests[saved.moves.size] ^= 1

  var season = Season()
  season.keep(:attic, saved)
  playing = each(fresh, further)
  rival = Rival { seed: 1, is_out_of_date: true }
  expect season.rival(:attic, playing) == if saved.is_over { none } else { rival }
  season.keep(:attic, playing)
  expect season.latest.get(:attic) == if saved.is_over { playing } else { saved }

  // Another tab's yes to the same question doesn't drop the game that's taken its place.
  season.give_up(:attic, rival)
  season.keep(:attic, playing)
  season.give_up(:attic, rival)
  expect season.latest.get(:attic) == playing
}

test "a finished game that isn't out of date is safe from a tab that's behind" {
  var rng = random.new(1)
  var game = begin(:attic, 1)
  _ = play_at_random(edit game, 1000, edit rng)
  saved = game.progress
  var season = Season()
  season.keep(:attic, saved)
  season.keep(:attic, begin(:attic, 1).progress)
  expect saved.is_over and season.latest.get(:attic) == saved
}

test "the best fee and the best gavels are kept apart, and neither falls" {
  var season = Season()
  season.award(:museum, 3, 300)
  for fee in [410, 410, 200] {
    season.award(:museum, 2, fee)
    expect season.best.get(:museum) == 3 and season.best_fees.get(:museum) == 410
  }

  expect season.best_fees.get(:attic) is none
}
