// The address names the evening and its seed, so a link gives a friend the very same puzzle.
import router
import ./rules/programme { Programme }
import ./saves

const seed_count = 1_000_000

pub fn open(programme: Programme, seed: u32) {
  router.push("/?evening={programme.name}&seed={seed}")
}

pub fn begin_afresh(programme: Programme) { open(programme, u32(Random.below(seed_count))) }

pub fn begin_or_resume(programme: Programme) {
  if saves.unfinished(programme) is some(seed) {
    open(programme, seed)
  } else {
    begin_afresh(programme)
  }
}
