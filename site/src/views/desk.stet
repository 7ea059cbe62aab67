// The auctioneer's desk, which says where the lot has got to and has the controls that run it.
import icons { Icon }
import ../rules/evening { most_practice_lots }
import ../session { Pace, session }

pub view Desk(game: session) {
  <section class="desk" aria-label="The auctioneer's desk">
    <div class="lot">
      <h2>"Practice lot {game.evening.lot_number} of {most_practice_lots}"</h2>
      <p role="status">{narration(game)}</p>
    </div>
    <Transport game={game}/>
    <div class="onward">
      <button aria-disabled={not game.evening.allows(:next_lot)} on.click={game.next_lot()}>
        "Next lot"
      </button>
    </div>
  </section>
}

view Transport(game: session) {
  live is_over = game.evening.is_lot_over()

  <div class="transport">
    <button
      class="play"
      class.primary={not @is_over}
      aria-disabled={@is_over}
      on.click={game.toggle()}
    >
      if game.is_running {
        <Icon name={icons.pause}/>"Pause"
      } else {
        <Icon name={icons.play}/>"Play"
      }
    </button>
    <button aria-disabled={@is_over} on.click={game.step()}>
      <Icon name={icons.step_forward}/>"Step"
    </button>
    <select aria-label="Pace" value={game.pace} on.change={game.set_pace(value)}>
      for pace in Pace.all { <option value={pace.name}>{pace.label}</option> }
    </select>
  </div>
}

fn narration(game: session) -> Text {
  :gesture(seat) = game.evening.scene() else return "Press Play, and watch them closely."
  collector = game.collectors[seat]
  beat = game.evening.bidders[seat].current_beats().last() else return ""
  ending = if game.evening.is_lot_over() { " That ends the lot." } else { "" }
  "{collector.title}: {collector.gesture(beat.habit).label}.{ending}"
}
