// What's held up in front of the room during the sale: the lot before it starts, and how it ends.
import ../art/antique { Antique }
import ../catalog { pounds }
import ../session { session }

pub view Placard(game: session) {
  match game.evening.scene() {
    :waiting => <Card game={game}>
      "Opening at {pounds(game.auction.opening)}. Press Play, and click a collector whenever they bid."
    </Card>
    :going_once => <p class="call">"Going once…"</p>
    :going_twice => <p class="call">"Going twice…"</p>
    :sold => <Card game={game}><strong>{game.outcome}</strong></Card>
    :gesture(_) => {}
  }
}

// A curtain comes down between lots, and the card hangs in front of it.
view Card(game: session, children: view()) {
  <div class="curtain"></div>
  <div class="paper placard">
    <Antique item={game.item}/>
    <div>
      <small>"Lot {game.evening.lot_number}"</small>
      <h2>{game.item.title}</h2>
      <p>children()</p>
    </div>
  </div>
}
