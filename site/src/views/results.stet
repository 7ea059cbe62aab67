// The end of an evening: the score, and every secret laid bare.
import browser
import icons { Icon }
import widgets/toasts
import ../art/figure { Figure }
import ../catalog { pounds }
import ../links
import ../rules/score
import ../session { session }
import ../wording
import ./crib { Crib }
import ./gavels { Gavels }
import ./ledger { Ledger }
import ./timeline { Timeline }

pub view Results(game: session) {
  live programme = game.evening.programme
  live total = score.of_sale(game.evening.bidders)

  <section class="results" aria-label="Results">
    <header>
      <Gavels count={@total.gavels()}/>
      <h2 tabindex="-1" autofocus>{headline(@total.gavels())}</h2>
      <dl>
        <div><dt>"Bids caught"</dt><dd>"{@total.caught} of {@total.bid_count()}"</dd></div>
        <div><dt>"Wrong calls"</dt><dd>{@total.wrong_calls}</dd></div>
        <div>
          <dt>"Takings"</dt>
          <dd>{pounds(game.evening.auctions.sum(auction => auction.proceeds()))}</dd>
        </div>
        <div><dt>"Your fee"</dt><dd>{pounds(game.total_fee)}</dd></div>
      </dl>
      match game.fee_to_beat {
        none => <p class="record">"That's your first fee here, and the one to beat."</p>
        some(best) if game.total_fee > best => <p class="record beaten">
          "You've beaten your best fee of {pounds(best)}!"
        </p>
        some(best) => <p class="record">"Your best fee is still {pounds(best)}."</p>
      }
      <div class="choices">
        if @programme.next() is some(next) {
          <button class="primary" on.click={links.begin_or_resume(next)}>
            "Next evening"<Icon name={icons.arrow_right}/>
          </button>
        }
        <button on.click={links.begin_afresh(@programme)}>
          <Icon name={icons.shuffle}/>"Again, with new secrets"
        </button>
        <button on.click={await copy_link()}>
          <Icon name={icons.link}/>"Copy link for a friend"
        </button>
      </div>
    </header>
    <Ledger game={game}/>
    <div class="secrets">
      for seat in 0..@programme.seat_count { <Secret game={game} seat={seat}/> }
    </div>
  </section>
}

table headline(gavels: Int) -> Str {
  3    => "Not a twitch got past you"
  2    => "A sharp eye"
  1    => "Some of those were bids"
  else => "The collectors are writing letters"
}

fn copy_link() {
  if await Clipboard.write(window.location.href) {
    toasts.show(
      "Copied. Your friend will meet the same collectors, with the same secrets.",
      kind: :success,
    )
  } else {
    toasts.show("This browser wouldn't copy it. The link is in the address bar.", kind: :error)
  }
}

view Secret(game: session, seat: Int) {
  live collector = game.collectors[seat]
  live bidder = game.evening.bidders[seat]
  live own = score.of_sale([@bidder])

  <article class="secret" aria-label="The secret of {@collector.title}">
    <Figure
      collector={@collector}
      gesture={none}
      mood={if @own.gavels() >= 2 { :pleased } else { :cross }}
    />
    <div class="paper">
      <h3>{@collector.title}</h3>
      <p class="tally">{wording.tally(@own)}</p>
      <Crib entry={@bidder.secret} collector={@collector}/>
      match game.theory(seat) {
        none => <p class="guess">"You had no theory."</p>
        some(theory) if theory.rule() == @bidder.secret.rule() => <p class="guess right">
          "Your theory was right."
        </p>
        some(theory) => <p class="guess wrong">
          "You thought: {wording.sentence(theory.rule(), @collector)}"
        </p>
      }
      <Timeline
        collector={@collector}
        lots={@bidder.sale_timeline()}
        reading={@bidder.secret.rule()}
      />
    </div>
  </article>
}
