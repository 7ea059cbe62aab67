// One collector in the room, with what they last did and said, and the buttons that address and
// excuse them.
import ../art/figure { Figure, Mood }
import ../art/symbol { Symbol }
import ../cast { Collector }
import ../catalog { pounds }
import ../rules/bidder { Bidder }
import ../rules/fee
import ../rules/track { Beat, Verdict }
import ../session { session }

pub view Seat(game: session, seat: Int) {
  live collector = game.collectors[seat]
  live bidder = game.evening.bidders[seat]
  live beats: List<Beat> = if @bidder.is_away() { [] } else { @bidder.current_beats() }
  live latest = @beats.last()
  live gesture = @latest.map(beat => @collector.gesture(beat.habit))
  live verdict = @latest?.verdict else :unmarked
  live is_moving = game.evening.scene() == :gesture(seat) and not @bidder.is_away()

  // A missed bid comes to light as the collector makes their next gesture.
  live has_just_missed = @is_moving and @beats.get(@beats.size - 2)?.verdict == :missed
  live reaction = if @verdict == :unmarked and @has_just_missed { Verdict.missed } else { @verdict }
  live label = if game.is_sale { sale_prompt(@verdict) } else { practice_prompt(@bidder, @verdict) }

  <div
    class="seat"
    class.away={@bidder.is_away()}
    class.moving={@is_moving}
    class.waiting={not @is_moving and game.evening.scene() is :gesture(_)}
  >
    // A click on the collector does the same as the button below, which is the keyboard's way in.
    <div class="portrait" role="presentation" on.click={game.address(seat)}>
      <Figure
        collector={@collector}
        gesture={if @is_moving { @gesture } else { none }}
        mood={mood(@reaction)}
      />
      if @gesture is some(gesture) {
        // The key makes it pop again when they move twice running.
        <p class="latest" key={@beats.size}>
          <Symbol gesture={gesture}/><span aria-hidden="true">{gesture.label}</span>
        </p>
      }
      <div role="status">
        if @bidder.is_away() { <p class="paper sign">"Excused"</p> }
        if mood(@reaction) != :calm {
          <p class="speech {mood(@reaction).name}">{speech(@collector, @reaction)}</p>
        }
      </div>
    </div>
    <div class="plate">
      <h2>{@collector.title}</h2>
      if game.is_sale {
        <Tip bidder={@bidder}/>
      } else {
        <Patience bidder={@bidder} full={game.evening.programme.patience}/>
      }
      <div class="buttons">
        <button
          class="address"
          aria-label="{@label} {@collector.title}"
          aria-disabled={not game.evening.allows(:address(seat))}
          on.click={game.address(seat)}
        >
          {@label}<kbd class="wide-only">{seat + 1}</kbd>
        </button>
        if not game.is_sale {
          <button
            class="excuse"
            aria-label="Excuse {@collector.title}"
            aria-disabled={not game.evening.allows(:excuse(seat))}
            on.click={game.excuse(seat)}
          >
            "Excuse"
          </button>
        }
      </div>
      if game.evening.programme.has_clerk and not game.is_sale { <Clerk bidder={@bidder}/> }
    </div>
  </div>
}

table mood(verdict: Verdict) -> Mood {
  :unmarked       => :calm
  :bid or :caught => :pleased
  else            => :cross
}

fn speech(collector: Collector, verdict: Verdict) -> Str {
  if verdict == :missed {
    "You missed my last bid!"
  } else {
    collector.reply(verdict is :bid | :caught)
  }
}

table sale_prompt(verdict: Verdict) -> Str {
  :caught     => "Bid taken."
  :wrong_call => "That was no bid."
  else        => "Take the bid!"
}

fn practice_prompt(bidder: Bidder, verdict: Verdict) -> Str {
  if bidder.is_excused { return "Back for the sale." }
  if verdict == :bid { return "That was a bid." }
  if verdict == :no_bid { return "That was no bid." }
  if bidder.patience == 0 { return "Out of patience." }
  if bidder.question_cost() == 1 { return "Was that a bid?" }
  if bidder.can_be_asked() { "Ask again? Costs 2." } else { "Too soon to ask." }
}

view Patience(bidder: Bidder, full: Int) {
  <p class="patience">
    <span class="left">"Patience {bidder.patience}"</span>
    <Tip bidder={bidder}/>
    <span class="pips" aria-hidden="true">
      for pip in 0..full { <i class.spent={pip >= bidder.patience}></i> }
    </span>
  </p>
}

view Tip(bidder: Bidder) {
  live amount = fee.tip(bidder)

  <span
    class="tip"
    class.lost={@amount == 0}
    data-tip="£{fee.tip_per_patience} for each patience left, unless you miss their bid or call them wrongly"
  >
    if @amount == 0 { "No tip" } else { "Tip {pounds(@amount)}" }
  </span>
}

// The clerk knows no secrets, and only counts what the signals that still fit would say.
view Clerk(bidder: Bidder) {
  live split = bidder.split()
  live total = @split.0 + @split.1

  <p class="clerk">
    if bidder.can_be_asked() {
      <span class="scale" aria-hidden="true"><i style.width="{100 * @split.0 / @total}%"></i></span>
      match @split {
        (0, _) => "Clerk: surely not a bid"
        (_, 0) => "Clerk: surely a bid"
        (for_bid, _) => <strong>"Clerk: {for_bid} in {@total} that it's a bid"</strong>
      }
    }
  </p>
}
