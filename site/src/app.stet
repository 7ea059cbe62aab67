import widgets/dialog
import ./links
import ./saves
import ./season { Season }
import ./views/foyer { Foyer }
import ./views/saleroom { Saleroom }

// An unfinished game is only thrown away after the player has said yes.
claim before Season.give_up(_, _, _) { dialog.confirm returned true }

view Page() at "/" {
  if links.link is :game(programme, seed) {
    // A game that was opened from an older save starts over from the one that's been put back.
    <Saleroom programme={programme} seed={seed} key="{programme.name} {seed} {saves.is_restored}"/>
  } else {
    <Foyer is_link_damaged={links.link == :damaged}/>
  }
}

view Elsewhere() at else { <Foyer/> }
