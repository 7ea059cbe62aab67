// The evening that's being played: what the views show of it, and what each control does.
import widgets/toasts
import ./cast
import ./catalog { Lot }
import ./clock { room_clock }
import ./dialogs
import ./rules/book { Entry }
import ./rules/evening { Evening, Move }
import ./rules/fee
import ./rules/programme { Programme }
import ./saved_game { saved_game }
import ./sound { Effect }

pub helper session(programme: Programme, seed: u32) {
  live clock = room_clock(on.tick: play(:advance))
  live saved = saved_game(programme, seed, on.interrupt: @clock.stop())
  pub var is_help_open = false

  pub live evening = @saved.evening
  pub live is_running = @clock.is_running
  pub live collectors = cast.invite(programme, seed)
  live items = catalog.choose(programme, seed)
  pub live is_sale = @evening.stage == :sale

  // The lots of the sale so far, and the one that's up. There are none in practice.
  pub live sale_lots = List.filled_by(@evening.auctions.size, at => {
    Lot { number: at + 1, item: @items[at], auction: @evening.auctions[at] }
  })

  pub live lot_on_sale: Lot? = if @is_sale { @sale_lots.last() } else { none }

  // Whether the lot has run nonstop so far. It's saved only at the hammer, so that leaving or
  // reloading partway ends it with no need to save anything.
  pub live is_nonstop = match @evening.scene() {
    :waiting => true
    :sold => @saved.progress.nonstop_lots.has(@evening.lot_number)
    else => @clock.can_earn_fifth
  }

  pub live commissions = fee.commissions(@evening.auctions, @saved.progress.nonstop_lots)
  pub live total_fee = @saved.total_fee
  pub live fee_to_beat = @saved.progress.fee_to_beat

  fn play(move: Move) {
    if not @evening.allows(move) { return }
    @saved.play(move, @is_nonstop)
    if @evening.is_lot_over() { @clock.stop() }
    if effect_of(move, @evening) is some(effect) { sound.play(effect) }
  }

  pub fn toggle() {
    if @is_running or not @evening.allows(:advance) { return @clock.stop() }
    @clock.start(is_start_of_lot: @evening.scene() == :waiting)
    play(:advance)
  }

  pub fn step() {
    @clock.stop()
    play(:advance)
  }

  // A question stops the room, but the sale waits for nobody.
  pub fn address(seat: Int) {
    if not @is_sale { @clock.stop() }
    play(:address(seat))
  }

  pub action excuse(seat: Int) {
    skip if running

    @clock.stop()
    (bidder, collector) = (@evening.bidders[seat], @collectors[seat])
    if not @evening.allows(:excuse(seat)) {
      if not bidder.is_excused {
        toasts.show(
          "{collector.title} has to finish the first lot, so that you see every kind of signal."
        )
      }

      return
    }

    suspect_count = bidder.suspects().size
    if suspect_count > 1 and bidder.patience > 0 {
      if not await dialogs.will_excuse(collector, suspect_count) { return }
    }

    play(:excuse(seat))
  }

  pub fn next_lot() {
    if not @evening.allows(:next_lot) { return }
    play(:next_lot)
    if @evening.stage != :over { return_to_room() }
  }

  pub action open_sale() {
    skip if running

    if not @evening.allows(:open_sale) { return }
    @clock.stop()
    if @evening.has_more_to_learn() and not await dialogs.will_open_sale_early() { return }
    play(:open_sale)
    return_to_room()
  }

  pub fn open_help() {
    @clock.stop()
    @is_help_open = true
  }

  pub fn close_help() { @is_help_open = false }

  pub fn theory(seat: Int) -> Entry? { @saved.progress.theories.get(seat) }

  pub fn set_theory(seat: Int, entry: Entry?) { @saved.set_theory(seat, entry) }
}

// The player may have scrolled down to their notes, and a lot is about to start.
fn return_to_room() {
  Window.focus("play")
  Window.scroll_to("top-bar")
}

// The sound for a move that has just been made. Every gesture sounds alike, so none is given away.
fn effect_of(move: Move, after: Evening) -> Effect? {
  match move {
    :advance => if after.scene() == :sold { :hammer } else { :fidget }
    :address(seat) => {
      beat = try after.bidders[seat].current_beats().last()
      if beat.verdict is :bid | :caught { :yes } else { :no }
    }
    :excuse(_) | :next_lot | :open_sale => none
  }
}
