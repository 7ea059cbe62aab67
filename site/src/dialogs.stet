// What the player is asked before a step that can't be undone. Each function waits for a yes or a
// no.
import widgets/dialog
import ./cast { Collector }
import ./rules/programme { Programme }
import ./season { Rival }
import ./wording

pub fn will_excuse(collector: Collector, suspect_count: Int) -> Bool {
  await dialog.confirm(
    "Excuse {collector.title}?",
    detail: "{suspect_count} signals still fit, and you won't be able to ask them again. They'll be back for the sale.",
    accept: "Excuse",
    decline: "Keep them",
    is_destructive: true,
  )
}

pub fn will_open_sale_early() -> Bool {
  await dialog.confirm(
    "Open the sale already?",
    detail: "More than one signal still fits somebody, and there are no questions once the sale is open.",
    accept: "Open it",
    decline: "Keep practicing",
  )
}

pub fn will_give_up(programme: Programme, rival: Rival, is_same_seed: Bool) -> Bool {
  if rival.is_out_of_date {
    return await dialog.confirm(
      "This game was saved by an earlier version, and can't be resumed.",
      accept: if is_same_seed { "Start it again" } else { "Start the new game" },
      decline: "Not now",
      is_destructive: true,
    )
  }

  await dialog.confirm(
    "Give up your unfinished game?",
    detail: "You have another game of {wording.evening_name(programme)} under way, and only one can be kept.",
    accept: "Give it up",
    decline: "Resume it",
    is_destructive: true,
  )
}
