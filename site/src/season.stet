// The player's games and best results, and how they may change. saves.stet keeps them in the
// browser.
import json { Json }
import ./rules/book { Entry }
import ./rules/evening { Evening, Move }
import ./rules/programme { Programme }
import ./rules/score { Gavels }
import ./sight { Sight }

// A tab that's still on an earlier version would drop a new field as it saved, and would save over
// the whole season if it met a new kind of move. So this has only the kinds that it knows, and an
// excuse is written as an address to a seat below zero: -1 for the first, and so on.
pub type SavedMove = advance | address(seat: Int) | next_lot | open_sale
pub SavedMove is Json

fn SavedMove.new(move: Move) -> SavedMove {
  match move {
    :advance => :advance
    :address(seat) => :address(seat)
    :excuse(seat) => :address(-1 - seat)
    :next_lot => :next_lot
    :open_sale => :open_sale
  }
}

pub fn SavedMove.move(self) -> Move {
  match self {
    :advance => :advance
    :address(seat) => if seat < 0 { :excuse(-1 - seat) } else { :address(seat) }
    :next_lot => :next_lot
    :open_sale => :open_sale
  }
}

// No move that can be made is read back as another, so an excuse never turns into a question.
pub proof fn moves_read_back(evening: Evening, move: Move) {
  require evening.allows(move)
  claim SavedMove(move).move() == move
}

// An evening is kept as its moves and played again, so no saved text can put it in a state that the
// rules wouldn't reach.
pub data Progress is Json {
  seed: u32,
  moves: List<SavedMove> = [],
  theories: Map<Int, Entry> = Map(),
  is_over: Bool = false,
  // Of what the player had at the start, and after each move. The earliest saves have none.
  digests: List<u32> = [],
  // The numbers of the lots that ran nonstop to the hammer. This isn't a kind of move, since a tab
  // that's still on an earlier version couldn't read one, and would save over the whole season.
  nonstop_lots: List<Int> = [],
  // The evening's best fee as it stood when this game ended, if there was one.
  fee_to_beat: Int? = none,
}

// An evening that's being played, with what's saved of it.
pub data Game { progress: Progress, evening: Evening }

// A game before its first move.
pub fn begin(programme: Programme, seed: u32) -> Game {
  evening = Evening(programme, seed)
  Game { progress: Progress { seed, digests: [Sight(evening, seed).digest()] }, evening }
}

// The saved game if there is one and it can be resumed, and otherwise a fresh one.
pub fn open(programme: Programme, seed: u32, saved: Progress?) -> Game {
  if saved is some(progress) and progress.resume(programme) is some(evening) {
    return Game { progress, evening }
  }

  begin(programme, seed)
}

// Makes a move and records it. `is_nonstop` says whether the lot has run nonstop so far, and only
// matters at the hammer.
pub fn Game.play(edit self, move: Move, is_nonstop: Bool = false) {
  @evening.play(move)
  @progress.record(move, @evening, is_nonstop)
}

fn Progress.record(edit self, move: Move, after: Evening, is_nonstop: Bool) {
  if is_nonstop and move == :advance and after.scene() == :sold {
    @nonstop_lots.push(after.lot_number)
  }

  @moves.push(SavedMove(move))
  @digests.push(Sight(after, @seed, @nonstop_lots).digest())
  @is_over = after.stage == :over
}

// Plays the game again. It's none if the save is out of date, which means that at some point that
// gives the player something other than they had.
pub fn Progress.resume(self, programme: Programme) -> Evening? {
  var again = begin(programme, @seed)
  for saved in @moves {
    again.play(saved.move(), @nonstop_lots.has(again.evening.lot_number))
  }

  if again.progress.digests == @digests { again.evening } else { none }
}

// Whether this is the other game, as it stands or played further.
fn Progress.continues(self, other: Progress) -> Bool {
  @seed == other.seed
    and other.digests.size == other.moves.size + 1
    and @moves.starts_with(other.moves)
    and @digests.starts_with(other.digests)
}

// Whether this game has all of the other's moves, and more.
pub fn Progress.is_ahead_of(self, other: Progress) -> Bool {
  @moves.size > other.moves.size and @continues(other)
}

// An unfinished game that's in the way of another, as the player is asked about it.
pub data Rival { seed: u32, is_out_of_date: Bool }

fn Progress.as_rival(self, programme: Programme) -> Rival {
  Rival { seed: @seed, is_out_of_date: @resume(programme) is none }
}

pub type Season {
  pub readonly latest: Map<Programme, Progress> = Map(),
  pub readonly best: Map<Programme, Gavels> = Map(),
  pub readonly best_fees: Map<Programme, Int> = Map(),
}
  // No move that's been saved is taken back or changed, nor what came of it, whichever tab saves
  // next. A game only makes way for another once it's over, or has been given up.
  claim every method except [give_up] {
    every programme, was in old @latest {
      @latest.get(programme) is some(now) and (now == was or may_replace(programme, was, now))
    }
  }
  // A best result never gets worse.
  claim every method {
    every programme, was in old @best { @best.get(programme) is some(now) and now >= was }
  }
  claim every method {
    every programme, was in old @best_fees { @best_fees.get(programme) is some(now) and now >= was }
  }

pub Season is Json

spec fn may_replace(programme: Programme, was: Progress, now: Progress) -> Bool {
  if now.seed != was.seed { return was.is_over }
  carries_on(was, now) or (was.is_over and was.resume(programme) is none)
}

// No game carries on from a save that lacks a digest.
spec fn carries_on(was: Progress, now: Progress) -> Bool {
  was.digests.size == was.moves.size + 1
    and now.moves.size >= was.moves.size
    and now.digests.size >= was.digests.size
    and (every at, move in was.moves { now.moves[at] == move })
    and every at, digest in was.digests { now.digests[at] == digest }
}

pub fn Season.new() -> Season { Season {} }

// Saves a game, unless that would lose moves: another tab's in this game, or an unfinished game's.
pub fn Season.keep(edit self, programme: Programme, progress: Progress) {
  claim match (old @latest).get(programme) {
    some(was) if not may_replace(programme, was, progress) => identical(self, old self)
    else => @latest.get(programme) == progress
  }

  if @latest.get(programme) is some(saved) {
    can_replace = progress.continues(saved)
      or (saved.is_over and (progress.seed != saved.seed or saved.resume(programme) is none))
    if not can_replace { return }
  }

  @latest[programme] = progress
}

// The unfinished game that has to be given up before this one can be saved. A game of the same seed
// that isn't out of date is no rival, but this very game in another tab.
pub fn Season.rival(self, programme: Programme, playing: Progress) -> Rival? {
  saved = try @latest.get(programme)
  if saved.is_over or playing.continues(saved) { return none }
  rival = saved.as_rival(programme)
  if rival.seed != playing.seed or rival.is_out_of_date { rival } else { none }
}

pub fn Season.give_up(edit self, programme: Programme, rival: Rival) {
  // Only the game that's named goes, even if another tab has just put a different one in its place.
  claim every evening: Programme {
    was = (old @latest).get(evening)
    is_named = evening == programme
      and was is some(game)
      and game.seed == rival.seed
      and (game.resume(programme) is none) == rival.is_out_of_date
    @latest.get(evening) == if is_named { none } else { was }
  }

  if @latest.get(programme)?.as_rival(programme) == rival { _ = @latest.swap_remove(programme) }
}

pub fn Season.award(edit self, programme: Programme, gavels: Gavels, fee: Int) {
  // The best fee is the higher of the two, whatever the gavels.
  claim @best_fees.get(programme) == match (old @best_fees).get(programme) {
    some(was) if was > fee => was
    else => fee
  }

  @best[programme] = max(gavels, @best.get(programme) else 0)
  @best_fees[programme] = max(fee, @best_fees.get(programme) else fee)
}
