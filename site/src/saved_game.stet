// This tab's game, kept in step with what the browser has saved.
import tab
import ./dialogs
import ./links
import ./rules/book { Entry }
import ./rules/evening { Move }
import ./rules/fee
import ./rules/programme { Programme }
import ./rules/score
import ./saves
import ./season { Game }

// `on.interrupt` is called when another tab or another game means that the room has to stop.
pub helper saved_game(programme: Programme, seed: u32, on.interrupt) {
  live saved = saves.load(programme, seed)
  var game = season.open(programme, seed, @saved)

  pub live progress = @game.progress
  pub live evening = @game.evening
  pub live total_fee = fee.total(@evening, @progress.nonstop_lots)
  live rival = saves.rival(programme, @progress)

  pub fn play(move: Move, is_nonstop: Bool) {
    @game.play(move, is_nonstop)
    if @progress.is_over { @game.progress.fee_to_beat = saves.best_fee(programme) }
    saves.save(programme, @progress)
    if @progress.is_over {
      saves.award(programme, score.of_sale(@evening.bidders).gavels(), @total_fee)
    }
  }

  pub fn set_theory(seat: Int, entry: Entry?) {
    if entry is some(chosen) {
      @game.progress.theories[seat] = chosen
    } else {
      _ = @game.progress.theories.swap_remove(seat)
    }

    saves.save(programme, @progress)
  }

  // The same game may be open in another tab. If two tabs save at the same instant, an older copy
  // of this game can be written back, and that isn't followed.
  task follow_other_tabs {
    run while tab.visible
    restart on @saved

    latest = @saved else return
    if latest == @progress or @progress.is_ahead_of(latest) { return }
    resumed = latest.resume(programme) else return
    @game = Game { progress: latest, evening: resumed }
    on.interrupt()
  }

  // The browser keeps one game of each evening, so the player has to choose if there are two.
  task choose_game {
    run while @evening.stage != :over
    restart on @rival

    other = @rival else return
    on.interrupt()
    if not await dialogs.will_give_up(programme, other, is_same_seed: other.seed == seed) {
      if other.is_out_of_date { return links.return_to_foyer() }
      return links.open_instead(programme, other.seed)
    }

    saves.give_up(programme, other)
    if other.seed == seed { @game = season.begin(programme, seed) }
    saves.save(programme, @progress)
  }
}
