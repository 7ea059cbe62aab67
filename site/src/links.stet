// A link names the evening and its seed, so it gives a friend the very same puzzle.
import router
import ./rules/programme { Programme }
import ./saves

const seed_count = 1_000_000

fn url(programme: Programme, seed: u32) -> Href { "/?evening={programme.name}&seed={seed}" }

pub type Link = foyer | game(programme: Programme, seed: u32) | damaged

// The URL is read here, since a screen's parameter that can't be parsed is taken to be missing.
pub live link = read(router.query("evening"), router.query("seed"))

fn read(evening: Str?, seed: Str?) -> Link {
  name = evening else return :foyer
  programme = Programme.from_name(name) else return :damaged
  number = (seed else "1").to_int() else return :damaged
  :game(programme, u32.of(number) else return :damaged)
}

pub fn open(programme: Programme, seed: u32) { router.push(url(programme, seed)) }

// The game that was turned down leaves the history, so that Back doesn't offer it again.
pub fn open_instead(programme: Programme, seed: u32) { router.replace(url(programme, seed)) }

pub fn return_to_foyer() { router.replace("/") }

pub fn begin_afresh(programme: Programme) { open(programme, u32(Random.below(seed_count))) }

pub fn begin_or_resume(programme: Programme) {
  if saves.unfinished(programme) is some(seed) {
    open(programme, seed)
  } else {
    begin_afresh(programme)
  }
}
