// The player's games and best results, and how they may change. saves.stet keeps them in the
// browser.
import json { Json }
import ./rules/book { Entry }
import ./rules/evening { Evening, Move }
import ./rules/programme { Programme }
import ./rules/score { Gavels }
import ./sight { Sight }

// An evening is kept as its moves and played again, so no saved text can put it in a state that the
// rules wouldn't reach.
pub data Progress is Json {
  seed: u32,
  moves: List<Move> = [],
  theories: Map<Int, Entry> = Map(),
  is_over: Bool = false,
  // Of what the player had at the start, and after each move. The earliest saves have none.
  digests: List<u32> = [],
}

// A game before its first move.
pub fn begin(programme: Programme, seed: u32) -> (Progress, Evening) {
  evening = Evening(programme, seed)
  (Progress { seed, digests: [Sight(evening, seed).digest()] }, evening)
}

pub fn Progress.record(edit self, move: Move, after: Evening) {
  @moves.push(move)
  @digests.push(Sight(after, @seed).digest())
  @is_over = after.stage == :over
}

// Plays the game again. It's none if the save is out of date, which means that at some point that
// gives the player something other than they had.
pub fn Progress.resume(self, programme: Programme) -> Evening? {
  var (again, evening) = begin(programme, @seed)
  for move in @moves {
    evening.play(move)
    again.record(move, evening)
  }

  if again.digests == @digests { evening } else { none }
}

// Whether this game has all of the other's moves, and more.
pub fn Progress.is_ahead_of(self, other: Progress) -> Bool {
  @moves.size > other.moves.size and @moves[..other.moves.size] == other.moves
}

pub type Season {
  pub readonly latest: Map<Programme, Progress> = Map(),
  pub readonly best: Map<Programme, Gavels> = Map(),
}
  // No move that's been saved is taken back or changed, whichever tab saves next. A game only makes
  // way for another once it's over, or has been given up.
  claim every method except [give_up] {
    every programme, was in old @latest {
      @latest.get(programme) is some(now) and carries_on(was, now)
    }
  }
  // A best result never gets worse.
  claim every method {
    every programme, was in old @best { @best.get(programme) is some(now) and now >= was }
  }

pub Season is Json

spec fn carries_on(was: Progress, now: Progress) -> Bool {
  if now.seed != was.seed { return was.is_over }
  now.moves.size >= was.moves.size and every at, move in was.moves { now.moves[at] == move }
}

pub fn Season.new() -> Season { Season {} }

// Saves a game, unless that would lose moves: another tab's in this game, or an unfinished game's.
pub fn Season.keep(edit self, programme: Programme, progress: Progress) {
  claim match (old @latest).get(programme) {
    some(was) if not carries_on(was, progress) => identical(self, old self)
    else => @latest.get(programme) == progress
  }

  if @latest.get(programme) is some(saved) {
    has_its_moves = progress.moves == saved.moves or progress.is_ahead_of(saved)
    can_replace = if progress.seed == saved.seed { has_its_moves } else { saved.is_over }
    if not can_replace { return }
  }

  @latest[programme] = progress
}

pub fn Season.give_up(edit self, programme: Programme, seed: u32) {
  // Only the game that's named goes, even if another tab has just put a different one in its place.
  claim every evening: Programme {
    was = (old @latest).get(evening)
    @latest.get(evening) == if evening == programme and was?.seed == seed { none } else { was }
  }

  if @latest.get(programme)?.seed == seed { _ = @latest.swap_remove(programme) }
}

pub fn Season.award(edit self, programme: Programme, gavels: Gavels) {
  @best[programme] = max(gavels, @best.get(programme) else 0)
}
