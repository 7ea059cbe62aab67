// What the browser keeps between visits.
import json { Json }
import storage
import ./backup
import ./rules/programme { Programme }
import ./rules/score { Gavels }
import ./season { Progress, Rival, Season }

pub table Pace | label: Str | turn: Duration {
  gentle       | "Gentle"   | 3200ms
  steady       | "Steady"   | 2200ms
  brisk        | "Brisk"    | 1300ms
}

pub Pace is Json

data Settings is Json { pace: Pace = :steady, is_muted: Bool = false }

const season_name = "was-that-a-bid.season"
const settings_name = "was-that-a-bid.settings"

live season = storage.slot(season_name, Season())
live settings = storage.slot(settings_name, Settings {})
live disk_backup = backup.of([season_name, settings_name], on.restore: take_restored())

// Whether what a killed browser had lost has been put back, a moment after the page opened.
pub var is_restored = false

fn take_restored() {
  @season.read_again()
  @settings.read_again()
  @is_restored = true
}

fn change_season(make_change: pure fn(edit Season)) {
  @season.change(make_change)
  @disk_backup.update()
}

fn change_settings(make_change: pure fn(edit Settings)) {
  @settings.change(make_change)
  @disk_backup.update()
}

pub live pace = @settings.value.pace
pub live is_muted = @settings.value.is_muted

pub fn toggle_sound() { change_settings(it => it.is_muted = not it.is_muted) }

pub fn cycle_pace() {
  change_settings(it => it.pace = Pace.all[(Int(it.pace) + 1) % Pace.all.size])
}

pub fn best(programme: Programme) -> Gavels? { @season.value.best.get(programme) }

pub fn best_fee(programme: Programme) -> Int? { @season.value.best_fees.get(programme) }

// The seed of an evening that was left partway.
pub fn unfinished(programme: Programme) -> u32? {
  progress = try @season.value.latest.get(programme)
  if progress.is_over { none } else { progress.seed }
}

pub fn load(programme: Programme, seed: u32) -> Progress? {
  progress = try @season.value.latest.get(programme)
  if progress.seed == seed { progress } else { none }
}

pub fn save(programme: Programme, progress: Progress) {
  change_season(it => it.keep(programme, progress))
}

pub fn rival(programme: Programme, playing: Progress) -> Rival? {
  @season.value.rival(programme, playing)
}

pub fn give_up(programme: Programme, game: Rival) {
  change_season(it => it.give_up(programme, game))
}

pub fn award(programme: Programme, gavels: Gavels, fee: Int) {
  change_season(it => it.award(programme, gavels, fee))
}
