// The keyboard's shortcuts.
import widgets/shortcuts { Command }
import ./session { session }

pub type Shortcut = toggle | step | next_lot | address(seat: Int) | help

pub fn available(game: session) -> List<Command<Shortcut>> {
  verb = if game.is_sale { "Take a bid from" } else { "Ask" }
  var commands = List<Command<Shortcut>>()
  for seat, collector in game.collectors {
    commands.push(Command {
      id: :address(seat),
      label: "{verb} {collector.title}",
      keys: "{seat + 1}",
    })
  }

  commands + [
    Command { id: Shortcut.toggle, label: "Play or pause", keys: "p" },
    Command { id: Shortcut.step, label: "Step to the next gesture", keys: "s" },
    Command { id: Shortcut.next_lot, label: "Go on, once a lot is over", keys: "n" },
    Command { id: Shortcut.help, label: "Open this book", keys: "?" },
  ]
}

pub fn run(game: session, shortcut: Shortcut) {
  match shortcut {
    :toggle => game.toggle()
    :step => game.step()
    :next_lot => game.next_lot()
    :address(seat) => game.address(seat)
    :help => game.open_help()
  }
}
