// The clock that takes a turn at the player's pace, and knows whether it has run nonstop.
import tab
import ./saves

pub helper room_clock(on.tick) {
  pub var is_running = false

  // Whether it was started at a lot's first gesture, and has run in view ever since.
  pub var can_earn_fifth = false

  pub fn start(is_start_of_lot: Bool) { (@is_running, @can_earn_fifth) = (true, is_start_of_lot) }

  pub fn stop() { (@is_running, @can_earn_fifth) = (false, false) }

  // The room waits while the tab is hidden, so no bid goes by unseen.
  task keep_time {
    run while @is_running and tab.visible

    loop {
      await sleep(saves.pace.turn)
      on.tick()
    }
  }

  task notice_hiding {
    run while not tab.visible

    @can_earn_fifth = false
  }
}
