// The auctioneer's desk, which says where the lot has got to and has the controls that run it.
import icons { Icon }
import ../art/antique { Antique }
import ../catalog { pounds }
import ../rules/auction { Auction }
import ../rules/evening { most_practice_lots, sale_lot_count }
import ../rules/fee
import ../saves
import ../session { session }
import ../wording

pub view Desk(game: session) {
  live gesture_count = game.evening.bidders.sum(bidder => bidder.current_beats().size)

  <section class="desk" aria-label="The auctioneer's desk">
    if game.lot_on_sale is some(lot) { <Standing game={game} auction={lot.auction}/> }
    <div class="lot">
      if game.lot_on_sale is some(lot) { <Antique item={lot.item}/> }
      <div>
        <h2>
          if game.lot_on_sale is some(lot) {
            "Lot {lot.number} of {sale_lot_count} at "
            <span class="price" key={lot.auction.price}>{pounds(lot.auction.price)}</span>
          } else {
            "Practice lot {game.evening.lot_number} of {most_practice_lots}"
          }
        </h2>
        // The key has a screen reader say it again when somebody makes one gesture twice running.
        <p role="status"><span key={@gesture_count}>{narration(game)}</span></p>
      </div>
    </div>
    <Transport game={game}/>
    <Onward game={game}/>
  </section>
}

// How the lot would go if the hammer fell now.
view Standing(game: session, auction: Auction) {
  live is_met = auction.meets_reserve()
  live has_fetched_nothing = game.evening.scene() == :sold and auction.outcome() is not :sold(_)

  <ul class="standing" aria-label="How the lot stands">
    <li class="reserve" class.good={@is_met}>
      "Reserve {pounds(auction.reserve)} {if @is_met { "met" } else { "not met" }}"
    </li>
    <li class="leader">
      if auction.leader is some(seat) {
        "{game.collectors[seat].title} leads"
      } else {
        "Nobody leads"
      }
    </li>
    <li class="commission" class.good={game.is_nonstop and not @has_fetched_nothing}>
      if game.evening.scene() != :sold {
        if game.is_nonstop {
          "Commission: a fifth, if nonstop"
        } else {
          "Commission: a tenth, fifth lost"
        }
      } else if @has_fetched_nothing {
        "No commission"
      } else {
        share = if game.is_nonstop { "a fifth" } else { "a tenth" }
        "Commission {pounds(fee.commission(auction, game.is_nonstop))}, {share}"
      }
    </li>
  </ul>
}

view Transport(game: session) {
  live is_over = game.evening.is_lot_over()

  <div class="transport">
    <button
      id="play"
      class.primary={not @is_over}
      aria-disabled={@is_over}
      aria-keyshortcuts="p"
      on.click={game.toggle()}
    >
      <Icon name={if game.is_running { icons.pause } else { icons.play }}/>
      if game.is_running { "Pause" } else { "Play" }
    </button>
    <button aria-disabled={@is_over} aria-keyshortcuts="s" on.click={game.step()}>
      <Icon name={icons.step_forward}/>"Step"
    </button>
    // This isn't a select, which would swallow the shortcuts for as long as it had the focus.
    <button
      id="pace"
      aria-label="Pace: {saves.pace.label}"
      data-tip="Change the pace"
      on.click={saves.cycle_pace()}
    >
      <Icon name={icons.gauge}/>{saves.pace.label}
    </button>
  </div>
}

view Onward(game: session) {
  live can_go_on = game.evening.allows(:next_lot)
  live can_open = game.evening.allows(:open_sale)
  live suggests_sale =
    @can_open and game.evening.is_lot_over() and not game.evening.has_more_to_learn()

  <div class="onward">
    <button
      class.primary={@can_go_on and not @suggests_sale}
      aria-disabled={not @can_go_on}
      on.click={game.next_lot()}
    >
      if game.is_sale and game.evening.lot_number == sale_lot_count {
        "See the results"
      } else {
        "Next lot"
      }
    </button>
    if not game.is_sale {
      <button
        class.primary={@suggests_sale}
        aria-disabled={not @can_open}
        on.click={game.open_sale()}
      >
        <Icon name={icons.gavel}/>"Open the sale"
      </button>
    }
  </div>
}

fn narration(game: session) -> Text {
  if game.evening.is_room_empty() { return "Everyone is excused. That ends the lot." }
  match game.evening.scene() {
    :waiting => "Press Play, and watch them closely."
    :going_once => "Going once…"
    :going_twice => "Going twice…"
    :sold => {
      lot = game.lot_on_sale else panic("practice has no hammer")
      wording.outcome(lot.auction, game.collectors)
    }
    :gesture(seat) => {
      collector = game.collectors[seat]
      beat = game.evening.bidders[seat].current_beats().last() else return ""
      ending = if game.evening.is_lot_over() { " That ends the lot." } else { "" }
      "{collector.title}: {collector.gesture(beat.habit).label}.{ending}"
    }
  }
}
