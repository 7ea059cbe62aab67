// The screen for one evening.
import widgets/dialog
import widgets/shortcuts
import widgets/toasts
import widgets/tooltips
import ../art/wall { Sconce, Wall }
import ../commands
import ../rules/programme { Programme }
import ../session { session }
import ../wording
import ./coach { Coach }
import ./desk { Desk }
import ./help { Help }
import ./notebook { Notebook }
import ./placard { Placard }
import ./results { Results }
import ./seat { Seat }
import ./top_bar { TopBar }

pub view Saleroom(programme: Programme, seed: u32) {
  live game = session(programme, seed)
  var listener = shortcuts.Listener()

  // No move can be taken back, so a key that's held down counts once. The browser would click a
  // button again for each repeat of Enter.
  fn press(key: KeyEvent) {
    shortcut = @listener.press(key, commands.available(@game))
    if key.repeat {
      if key.key == "Enter" { key.prevent_default() }
    } else if shortcut is some(pressed) {
      commands.run(@game, pressed)
    }
  }

  <title>"{wording.evening_name(programme)} · Was That a Bid"</title>
  <main
    class="saleroom {programme.name}"
    class.selling={@game.is_sale}
    style.--row-count={@game.evening.lot_number}
    on.keydown={press(event)}
  >
    <TopBar game={@game}/>
    if @game.evening.stage == :over {
      <Results game={@game}/>
    } else {
      <Room game={@game}/>
      if programme == :attic and not @game.is_sale { <Coach game={@game}/> }
      <section class="notebooks" aria-label="Your notes">
        for seat in 0..programme.seat_count { <Notebook game={@game} seat={seat}/> }
      </section>
      <Desk game={@game}/>
    }
    if @game.is_help_open { <Help game={@game}/> }
    <dialog.ConfirmDialog/>
    <toasts.ToastList class.above-desk={@game.evening.stage != :over}/>
    <tooltips.Tooltips popup_class="tooltip"/>
  </main>
}

view Room(game: session) {
  <section class="room" aria-label="The room">
    <Wall/>
    <div class="lamps">
      for _ in 0..=game.collectors.size { <Sconce/> }
    </div>
    <div class="seats">
      for seat in 0..game.collectors.size { <Seat game={game} seat={seat}/> }
    </div>
    if game.lot_on_sale is some(lot) { <Placard game={game} lot={lot}/> }
  </section>
}
