// The state of the evening that's being played, and the clock that moves it along.
import tab
import ./cast
import ./rules/book { Entry, Style }
import ./rules/evening { Evening, Move }
import ./rules/programme { Programme }

pub table Pace | label: Str | turn: Duration {
  gentle       | "Gentle"   | 3200ms
  steady       | "Steady"   | 2200ms
  brisk        | "Brisk"    | 1300ms
}

pub helper session(programme: Programme, seed: u32) {
  pub var evening = Evening(programme, seed)
  pub var theories: List<Entry?> = List.filled(programme.seat_count, none)
  pub var is_running = false
  pub var pace = Pace.steady
  pub live collectors = cast.invite(programme.seat_count, seed)

  // The room waits while the tab is hidden, so no bid goes by unseen.
  task keep_time {
    run while @is_running and tab.visible

    loop {
      await sleep(@pace.turn)
      play(:advance)
    }
  }

  fn play(move: Move) {
    @evening.play(move)
    if @evening.is_lot_over() { @is_running = false }
  }

  pub fn toggle() {
    @is_running = not @is_running
    if @is_running { play(:advance) }
  }

  pub fn step() {
    @is_running = false
    play(:advance)
  }

  pub fn set_pace(chosen: Pace) { @pace = chosen }

  // A question stops the room.
  pub fn address(seat: Int) {
    @is_running = false
    play(:address(seat))
  }

  pub fn next_lot() { play(:next_lot) }

  pub fn set_theory(seat: Int, theory: Entry?) { @theories[seat] = theory }

  // Choosing the same style again rubs the theory out. Another style keeps its habits.
  pub fn choose_style(seat: Int, style: Style) {
    theory = @theories[seat]
    set_theory(
      seat,
      if theory?.style != style {
        Entry { style, order: theory?.order else book.usual_order }
      } else {
        none
      },
    )
  }
}
