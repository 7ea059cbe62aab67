import widgets/dialog
import ./rules/programme { Programme }
import ./season { Season }
import ./views/foyer { Foyer }
import ./views/saleroom { Saleroom }

// An unfinished game is only thrown away after the player has said yes.
claim before Season.give_up(_, _, _) { dialog.confirm returned true }

view Page(evening: Programme? = none, seed: u32 = 1) at "/" {
  if evening is some(programme) {
    <Saleroom programme={programme} seed={seed} key="{programme.name} {seed}"/>
  } else {
    <Foyer/>
  }
}

view Elsewhere() at else { <Foyer/> }
