import widgets/dialog
import ./saves
import ./season { Season }
import ./tickets
import ./views/foyer { Foyer }
import ./views/saleroom { Saleroom }

// An unfinished game is only thrown away after the player has said yes.
claim before Season.give_up(_, _, _) { dialog.confirm returned true }

view Page() at "/" {
  if tickets.link is :game(programme, seed) {
    // A game that was opened from an older save starts over from the one that's been put back.
    <Saleroom programme={programme} seed={seed} key="{programme.name} {seed} {saves.is_restored}"/>
  } else {
    <Foyer is_link_damaged={tickets.link == :damaged}/>
  }
}

view Elsewhere() at else { <Foyer/> }
