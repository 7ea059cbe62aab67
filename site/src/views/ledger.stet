// How the fee adds up: what each lot fetched and paid, and what each collector tipped.
import fields
import extra/data_table
import ../catalog { pounds }
import ../rules/fee
import ../session { session }

data Line { item: Text, buyer: Text, price: Text, commission: Text }
Line is fields.Fields

const columns = [
  data_table.column("item", "Item", sortable: false),
  data_table.column("buyer", "Buyer", sortable: false),
  data_table.column("price", "Price", sortable: false, numeric: true),
  data_table.column("commission", "Commission", sortable: false, numeric: true),
]

pub view Ledger(game: session) {
  live lines = List.filled_by(game.evening.auctions.size, at => line(game, at))
  live table = data_table.table(@lines, it => it.item, columns)

  <section class="ledger" aria-label="Your fee">
    <data_table.Table table={@table} label="The lots" cards={false}/>
    <ul aria-label="Tips">
      for seat, collector in game.collectors key seat {
        tip = fee.tip(game.evening.bidders[seat])
        <li>
          "{collector.title}: "
          <b>
            if tip == 0 { "no tip" } else { "{pounds(tip)} tip" }
          </b>
        </li>
      }
    </ul>
  </section>
}

fn line(game: session, at: Int) -> Line {
  auction = game.evening.auctions[at]
  Line {
    item: game.items[at].title,
    buyer: if auction.buyer() is some(seat) { game.collectors[seat].title } else { "Nobody" },
    price: match (auction.buyer(), auction.leader) {
      (some(_), _) => pounds(auction.price)
      (none, some(_)) => "Passed at {pounds(auction.price)}"
      (none, none) => "Unsold"
    },
    commission: pounds(game.commissions[at]),
  }
}
