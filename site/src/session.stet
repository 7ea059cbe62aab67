// The state of the evening that's being played, and the clock that moves it along.
import tab
import widgets/toasts
import ./cast
import ./catalog { Lot }
import ./clock { room_clock }
import ./dialogs
import ./rules/book { Entry, Style }
import ./rules/evening { Evening, Move }
import ./rules/fee
import ./rules/programme { Programme }
import ./rules/score
import ./saves
import ./season
import ./sound { Effect }
import ./tickets

pub helper session(programme: Programme, seed: u32) {
  live saved = saves.load(programme, seed)
  live rival = saves.rival(programme, @progress)

  // The game as this tab first had it.
  var opened = season.open(programme, seed, @saved)
  var progress = @opened.0
  pub var evening = @opened.1
  live clock = room_clock(on.tick: play(:advance))
  pub var is_help_open = false

  pub live is_running = @clock.is_running
  pub live collectors = cast.invite(programme, seed)
  live items = catalog.choose(programme, seed)
  pub live is_sale = @evening.stage == :sale

  // The lots of the sale so far, and the one that's up. There are none in practice.
  pub live sale_lots = List.filled_by(@evening.auctions.size, at => {
    Lot { number: at + 1, item: @items[at], auction: @evening.auctions[at] }
  })

  pub live lot_on_sale: Lot? = if @is_sale { @sale_lots.last() } else { none }

  // Whether the lot has run nonstop so far. It's saved only at the hammer, so that leaving or
  // reloading partway ends it with no need to save anything.
  pub live is_nonstop = match @evening.scene() {
    :waiting => true
    :sold => @progress.nonstop_lots.has(@evening.lot_number)
    else => @clock.can_earn_fifth
  }

  pub live commissions = fee.commissions(@evening.auctions, @progress.nonstop_lots)
  pub live total_fee = fee.total(@evening, @progress.nonstop_lots)
  pub live fee_to_beat = @progress.fee_to_beat

  // The same game may be open in another tab. If two tabs save at the same instant, an older copy
  // of this game can be written back, and that isn't followed.
  task follow_other_tabs {
    run while tab.visible
    restart on @saved

    latest = @saved else return
    if latest == @progress or @progress.is_ahead_of(latest) { return }
    resumed = latest.resume(programme) else return
    (@progress, @evening) = (latest, resumed)
    @clock.stop()
  }

  // The browser keeps one game of each evening, so the player has to choose if there are two.
  task choose_game {
    run while @evening.stage != :over
    restart on @rival

    other = @rival else return
    @clock.stop()
    if not await dialogs.will_give_up(programme, other, is_same_seed: other.seed == seed) {
      if other.is_out_of_date { return tickets.return_to_foyer() }
      return tickets.open_instead(programme, other.seed)
    }

    saves.give_up(programme, other)
    if other.seed == seed { (@progress, @evening) = season.begin(programme, seed) }
    saves.save(programme, @progress)
  }

  fn play(move: Move) {
    if not @evening.allows(move) { return }
    was_nonstop = @is_nonstop
    @evening.play(move)
    if @evening.is_lot_over() { @clock.stop() }
    if effect_of(move, @evening) is some(effect) { sound.play(effect) }

    @progress.record(move, @evening, was_nonstop)
    if @progress.is_over { @progress.fee_to_beat = saves.best_fee(programme) }
    saves.save(programme, @progress)
    if @progress.is_over {
      saves.award(programme, score.of_sale(@evening.bidders).gavels(), @total_fee)
    }
  }

  pub fn toggle() {
    if @is_running or not @evening.allows(:advance) { return @clock.stop() }
    @clock.start(is_start_of_lot: @evening.scene() == :waiting)
    play(:advance)
  }

  pub fn step() {
    @clock.stop()
    play(:advance)
  }

  // A question stops the room, but the sale waits for nobody.
  pub fn address(seat: Int) {
    if not @is_sale { @clock.stop() }
    play(:address(seat))
  }

  pub action excuse(seat: Int) {
    skip if running

    @clock.stop()
    (bidder, collector) = (@evening.bidders[seat], @collectors[seat])
    if not @evening.allows(:excuse(seat)) {
      if not bidder.is_excused {
        toasts.show("{collector.title} has to finish the first lot, so that you see every kind of signal.")
      }

      return
    }

    suspect_count = bidder.suspects().size
    if suspect_count > 1 and bidder.patience > 0 {
      if not await dialogs.will_excuse(collector, suspect_count) { return }
    }

    play(:excuse(seat))
  }

  pub fn next_lot() {
    if not @evening.allows(:next_lot) { return }
    play(:next_lot)
    if @evening.stage != :over { return_to_room() }
  }

  pub action open_sale() {
    skip if running

    if not @evening.allows(:open_sale) { return }
    @clock.stop()
    if @evening.has_more_to_learn() and not await dialogs.will_open_sale_early() { return }
    play(:open_sale)
    return_to_room()
  }

  pub fn open_help() {
    @clock.stop()
    @is_help_open = true
  }

  pub fn close_help() { @is_help_open = false }

  pub fn theory(seat: Int) -> Entry? { @progress.theories.get(seat) }

  pub fn set_theory(seat: Int, entry: Entry?) {
    if entry is some(chosen) {
      @progress.theories[seat] = chosen
    } else {
      _ = @progress.theories.swap_remove(seat)
    }

    saves.save(programme, @progress)
  }

  // Choosing the same style again rubs the theory out. Another style keeps its habits.
  pub fn choose_style(seat: Int, style: Style) {
    if theory(seat)?.style == style { return set_theory(seat, none) }
    set_theory(seat, Entry { style, order: theory(seat)?.order else book.usual_order })
  }
}

// The player may have scrolled down to their notes, and a lot is about to start.
fn return_to_room() {
  Window.focus("play")
  Window.scroll_to("top-bar")
}

// The sound for a move that has just been made. Every gesture sounds alike, so none is given away.
fn effect_of(move: Move, after: Evening) -> Effect? {
  match move {
    :advance => if after.scene() == :sold { :hammer } else { :fidget }
    :address(seat) => {
      beat = try after.bidders[seat].current_beats().last()
      if beat.verdict is :bid | :caught { :yes } else { :no }
    }
    :excuse(_) | :next_lot | :open_sale => none
  }
}
