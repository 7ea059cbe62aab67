// What the page does with a save that's out of date.
import json
import random { Rng }
import test_tabs { BrowserTab, css, open_blank_tab, open_tab, role, wait }
import ./playing {
  choose_style, every_bid, excuse, gestures, notebook, open_at_sale, open_muted, open_sale,
  patience, run_lot, season_key, step,
}

with test_tabs

const message = "This game was saved by an earlier version, and can't be resumed."
const ball = "/?evening=masque&seed=5"

fn turns(count: Size) -> Text { `"advance",`.repeat(count) }

// A browser with the text that was saved before saves had digests. The attic is finished, and won a
// gavel. The ball is ten gestures in, with a question and a theory.
fn open_old_browser() -> BrowserTab {
  sale = (turns(19) + `"next_lot",`).repeat(2) + turns(19) + `"next_lot"`
  attic =
    `{"seed":3,"moves":[` + turns(16) + `"open_sale",` + sale + `],"theories":[],"is_over":true}`
  theory = `{"style":"armed","order":{"first":"a","second":"b","third":"c","spare":"d"}}`
  masque = `{"seed":5,"moves":[`
    + turns(10)
    + `{"address":0}],"theories":[[1,`
    + theory
    + `]],"is_over":false}`
  season = `{"latest":[["attic",` + attic + `],["masque",` + masque + `]],"best":[["attic",1]]}`
  tab = open_muted("/")
  tab.store(:local, season_key, season)
  tab.reload()
  tab
}

fn is_asking(tab: BrowserTab) -> Bool { tab.is_visible(role(:heading, message)) }

fn shows_nothing_played(tab: BrowserTab) -> Bool {
  tab.count(css(".beat, .latest, .sentence")) == 0
}

test "an unfinished game from an earlier version isn't shown, and is kept until the player says yes" {
  tab = open_old_browser()
  saved = tab.stored(:local, season_key)
  expect tab.is_visible(role(:img, "1 of 3 gavels"))
  tab.click("Resume The Masked Ball")
  expect is_asking(tab) and shows_nothing_played(tab)
  step(tab)
  if each(true, false) { tab.click("Not now") } else { tab.press("escape") }
  expect tab.address() == "/" and tab.stored(:local, season_key) == saved

  tab.visit(ball)
  expect is_asking(tab) and shows_nothing_played(tab)
  tab.click("Start it again")
  for _ in 0..2 {
    expect tab.address() == ball and tab.is_visible("Practice lot 1 of 5")
    expect not is_asking(tab) and shows_nothing_played(tab)
    expect patience(tab) == ["Patience 14", "Patience 14", "Patience 14"]
    tab.reload()
  }
}

test "a link to another seed asks about the earlier version's game, and never offers to resume it" {
  tab = open_old_browser()
  saved = tab.stored(:local, season_key)
  tab.visit("/?evening=masque&seed=6")
  expect is_asking(tab) and tab.texts(css("dialog button")) == ["Not now", "Start the new game"]
  tab.click("Not now")
  expect tab.address() == "/" and tab.stored(:local, season_key) == saved

  tab.visit("/?evening=masque&seed=6")
  tab.click("Start the new game")
  step(tab, 2)
  tab.reload()
  expect tab.address() == "/?evening=masque&seed=6" and not is_asking(tab)
  expect tab.count(css(".beat")) == 2
}

test "a finished game from an earlier version is replaced without asking, and its result is kept" {
  tab = open_old_browser()
  tab.visit("/?evening=attic&seed={each(3, 4)}")
  expect tab.is_visible("Practice lot 1 of 5") and shows_nothing_played(tab)
  expect tab.count(role(:dialog)) == 0
  step(tab, 2)
  tab.reload()
  expect tab.count(css(".beat")) == 2
  tab.click("All evenings")
  expect tab.is_visible(role(:img, "1 of 3 gavels")) and tab.is_visible("Resume The Masked Ball")
}

test "starting again keeps the best results, the pace, the sound and other evenings' games" {
  tab = open_old_browser()
  tab.visit("/?evening=manor&seed=1")
  tab.click("Pace: Steady")
  step(tab, 3)
  tab.visit(ball)
  tab.click("Start it again")
  tab.visit("/")
  expect tab.is_visible(role(:img, "1 of 3 gavels"))
  tab.click("Resume The Manor House")
  expect tab.count(css(".beat")) == 3 and tab.is_visible("Pace: Brisk")
  expect tab.attribute("Sound", "aria-pressed") == "false"
}

test "an earlier version's game with only a theory in it is asked about too" {
  tab = open_old_browser()
  season = tab.stored(:local, season_key) else panic("nothing was saved")
  tab.store(:local, season_key, season.replace(turns(10) + `{"address":0}`, ""))
  tab.visit(ball)
  expect is_asking(tab) and shows_nothing_played(tab)
}

test "Back leaves an earlier version's game as it was" {
  tab = open_old_browser()
  saved = tab.stored(:local, season_key)
  tab.click("Restart The Masked Ball")
  expect is_asking(tab)
  tab.back()
  wait(1s)
  expect tab.address() == "/" and tab.stored(:local, season_key) == saved
}

test "when one tab starts the game again, another stops asking and follows it" {
  first = open_old_browser()
  first.visit(ball)
  second = open_tab(ball)
  expect is_asking(second)
  first.click("Start it again")
  step(first, 2)
  expect not is_asking(second) and second.screen() == first.screen()
}

test "a game that's saved by a tab still on an earlier version isn't followed, or written over" {
  tab = open_old_browser()
  old_text = tab.stored(:local, season_key)
  tab.visit(ball)
  tab.click("Start it again")
  tab.click("Play")
  tab.store(:local, season_key, old_text)
  wait(1m)
  expect is_asking(tab) and tab.count(css(".beat")) == 1
  expect tab.stored(:local, season_key) == old_text
  tab.click("Start it again")
  expect not is_asking(tab) and shows_nothing_played(tab)
}

test "an earlier version's game can be started again when nothing can be saved" {
  tab = open_old_browser()
  tab.visit(ball)
  tab.set_storage_full(true)
  tab.click("Start it again")
  step(tab, 2)
  expect not is_asking(tab) and tab.count(css(".beat")) == 2
}

const ball_digests: List<u32> = [
  2487610913, 2263696417, 333753613, 3473914554, 2908030315, 164482672, 205379559, 112214391,
  835870414, 1068504804, 1425024031, 2899108024, 2835391999, 1041444746, 3594632629, 3444171736,
  3448801549, 3815372489, 2164386449, 4263929618, 2765808809, 364935455, 1657664227, 430388853,
  2598916265, 1523366046, 4216109948, 1914450119, 108543360, 3339020146, 928382959, 116876456,
  3418826031, 676441671, 1178116991, 4160059257, 3060712724,
]

const manor_digests: List<u32> = [
  453956820, 1138395705, 1107834885, 19840011, 3416266962, 217805845, 2401362987, 598239961,
  1916425873, 2893119516, 2299611006, 2051672588, 1712888327, 2630091527, 2554987581, 3067211743,
  40135852, 1974010733, 2285902966, 2856769534, 744300294, 3420164391, 4078392606, 1856648297,
  46573418, 1123031538, 2902419378, 3825733103, 1892131256,
]

// A browser with what the last version before fees really saved. The attic won three gavels, and
// the ball is ten gestures into its second practice lot, with a question and a theory. The manor is
// ten gestures into its sale, with a call.
fn open_browser_without_fees() -> BrowserTab {
  theory = `{"style":"armed","order":{"first":"a","second":"b","third":"c","spare":"d"}}`
  masque = `{"seed":5,"moves":[`
    + turns(24)
    + `"next_lot",`
    + turns(10)
    + `{"address":0}],`
    + `"theories":[[1,`
    + theory
    + `]],"is_over":false,"digests":`
    + json.encode(ball_digests)
    + "}"
  manor = `{"seed":1,"moves":[`
    + turns(16)
    + `"open_sale",`
    + turns(10)
    + `{"address":0}],`
    + `"theories":[],"is_over":false,"digests":`
    + json.encode(manor_digests)
    + "}"
  latest = `[["masque",` + masque + `],["manor",` + manor + `]]`
  tab = open_muted("/")
  tab.store(:local, season_key, `{"latest":` + latest + `,"best":[["attic",3]]}`)
  tab.reload()
  tab
}

test "a game in practice from before there were fees is resumed whole" {
  tab = open_browser_without_fees()
  expect tab.is_visible(role(:img, "3 of 3 gavels")) and tab.count(css(".best-fee")) == 0
  tab.click("Resume The Masked Ball")
  expect not is_asking(tab) and tab.is_visible("Practice lot 2 of 5")
  expect tab.count(css(".beat")) == 34
  expect gestures(tab, 0) == ["cough", "watch check", "ear scratch"]
  expect tab.texts(notebook(0, ".beat b")) == ["bid"]
  expect patience(tab) == ["Patience 13", "Patience 14", "Patience 14"]
  expect tab.texts(css(".sentence"))
    == ["Arms with a glasses fold, then bids with the next tie tweak."]

  open_sale(tab)
  expect tab.texts(css(".reserve, .leader")) == ["Reserve £250 not met", "Nobody leads"]
  step(tab, 27)
  expect tab.count(css(".sale .missed")) is 6 | 7
}

test "a sale from before there were fees is out of date" {
  tab = open_browser_without_fees()
  tab.click("Resume The Manor House")
  expect is_asking(tab) and shows_nothing_played(tab)
}

const finished_attic_digests: List<u32> = [
  1491080264, 1915882217, 1264021825, 4161913953, 3408965354, 4294321184, 506114702, 2718360499,
  691219088, 1539003828, 3298572526, 826679898, 4285346220, 2682041307, 2268668695, 2188491152,
  1772922217, 2009688259, 3341622674, 3780257725, 1809201634, 3393621276, 611471887, 2576532563,
  593826114, 74661963, 2360528875, 3222676274, 700308536, 3743285742, 4087768993, 3406038225,
  3995836622, 674866996, 3702484156, 740108569, 3590589409, 1117885222, 3095823605, 1281719078,
  2021684801, 3996357744, 1037002879, 1064545384, 2414844358, 157191225, 632257810, 226539362,
  2652074395, 64607669, 3705674335, 875013075, 962262842, 747012737, 2096372061, 2819067023,
  2022051437, 2493101473, 2727054143, 3036080783, 3846594437, 3476967413, 629237508, 1499174001,
  2558956980, 1778438496, 391523045, 3912633065, 4170075048, 3375336757, 4114191094, 498864908,
  3793929071, 2104580756, 3132706696, 3105198640, 3417370051, 674848709, 1351711119, 4274123233,
  18889855, 1688776310, 1242325656, 2716243048, 1153021737, 2884314987, 3130480851, 198831705,
  388969920, 3794905541, 2677668604,
]

const manor_auction_digests: List<u32> = [
  453956820, 1138395705, 1107834885, 19840011, 3416266962, 217805845, 2401362987, 598239961,
  1916425873, 2893119516, 2299611006, 2051672588, 1712888327, 2630091527, 2554987581, 3067211743,
  40135852, 241815331, 3509225240, 240187441, 916286658, 3588146872, 3473946269, 185900154,
  1046692018, 2962372605, 118611262, 1388133256, 4029747699,
]

fn saved_game(seed: Int, moves: Str, digests: [u32], other_fields: Str) -> Text {
  `{"seed":` + "{seed},\"moves\":[{moves}],\"digests\":{json.encode(digests)},{other_fields}" + "}"
}

// A browser with what the last version before excuses really saved. The attic won three gavels and
// £350, with its first lot nonstop. The ball and the manor were played as they were before fees.
fn open_browser_without_excuses() -> BrowserTab {
  var moves = turns(16) + `"open_sale"`
  for bids in every_bid {
    var seat = if bids == every_bid[0] { 0 } else { 1 }
    for turn in 1..=19 {
      moves.add(`,"advance"`)
      if not bids.has(turn) { continue }
      moves.add(`,{"address":` + "{seat}" + "}")
      seat = 1 - seat
    }

    moves.add(`,"next_lot"`)
  }

  theory = `{"style":"armed","order":{"first":"a","second":"b","third":"c","spare":"d"}}`
  last_moves = turns(10) + `{"address":0}`
  attic = saved_game(1, moves, finished_attic_digests, `"is_over":true,"nonstop_lots":[1]`)
  masque = saved_game(
    5,
    turns(24) + `"next_lot",` + last_moves,
    ball_digests,
    "\"theories\":[[1,{theory}]]",
  )
  manor =
    saved_game(1, turns(16) + `"open_sale",` + last_moves, manor_auction_digests, `"is_over":false`)
  latest = `[["attic",` + attic + `],["masque",` + masque + `],["manor",` + manor + `]]`
  tab = open_muted("/")
  tab.store(
    :local,
    season_key,
    `{"latest":` + latest + `,"best":[["attic",3]],"best_fees":[["attic",350]]}`,
  )
  tab.reload()
  tab
}

test "games from before there were excuses come back whole, with the best results" {
  tab = open_browser_without_excuses()
  tab.visit("/?evening=attic&seed=1")
  expect tab.count(role(:dialog)) == 0
  expect tab.texts(css(".results dd")) == ["13 of 13", "0", "£1,650", "£350"]

  tab.visit("/?evening=manor&seed=1")
  expect tab.count(role(:dialog)) == 0 and tab.texts(css(".desk h2")) == ["Lot 1 of 3 at £100"]
  expect tab.texts(notebook(0, ".sale .beat")) == ["", "", "", "missed", "wrong"]

  tab.visit(ball)
  expect tab.count(role(:dialog)) == 0 and tab.is_visible("Practice lot 2 of 5")
  expect tab.count(css(".beat")) == 34 and tab.count(css(".sentence")) == 1
  expect patience(tab) == ["Patience 13", "Patience 14", "Patience 14"]
  excuse(tab, 0)
  tab.reload()
  expect tab.texts(css(".away h2")) == ["Colonel Bagshot"] and tab.count(css(".beat")) == 34

  tab.click("All evenings")
  expect tab.is_visible(role(:img, "3 of 3 gavels"))
  expect tab.texts(css(".best-fee")) == ["Best fee £350"]
}

const flawless_attic_digests: List<u32> = [
  2563632414, 83813045, 626481302, 1570421428, 320856746, 591898278, 3015473490, 2385401283,
  572957757, 27154249, 2032248193, 2892586755, 3070395340, 4011191671, 3158331350, 692347058,
  3197426181, 3921632963, 1493588052, 4160389683, 4257781921, 2773115555, 2000348786, 3819384845,
  2623377070, 2279262158, 2504112053, 2738490796, 1603463076, 2772075757, 409560869, 1167361040,
  3138397192, 2735072907, 2910469136, 662185148, 1508797547, 2260490837, 1332517558, 1121370709,
  3555945282, 2854296470, 2076608003, 1087159945, 2624352977, 2603815040, 1813990133, 3556573785,
  748030913, 1504995583, 427454740, 1199393868, 3687005446, 1871715855, 1184672588, 643920145,
  2893591741, 3239724248, 3951605792, 2365363728, 1091523422, 4276216195, 2287947560, 1235867103,
  1347713336, 1996308966, 2056416826, 1910912531, 1430228342, 2029515773, 608043792, 3418950608,
  3669744893, 353289914, 2949215135, 865530220, 1166736952, 1489209213, 2974490105, 3691942779,
  1205746004, 3930364919, 3597724630, 1397864172, 3390666429, 1369052061, 4195068714, 307907189,
  2377520038, 3617829745,
]

const museum_excuse_digests: List<u32> = [
  2047468259, 4267111128, 3769242942, 4046268876, 949390896, 1929255676, 1331708264, 657349348,
  1433077182, 2411778559, 2798974734, 3622796542, 603170267, 3421900542, 2130401188, 3218044124,
  3604245894, 1050907425, 114936670, 4179720561, 528489600, 1162951270, 3484737551, 512229999,
  700158022, 3291657940, 960590774, 42850118, 3967347213, 4153147122, 1104614888, 4225321477,
  2682075170, 1315738150, 3531473572, 1906637432, 4006144896, 1692580845, 2594287929, 2598523017,
]

// A browser with what the last version before backups really saved. The attic won three gavels and
// £310, and the ball was played as it was before fees. The museum is twelve gestures into its sale,
// with a call, after Colonel Bagshot was excused.
fn open_browser_without_backup() -> BrowserTab {
  var moves = turns(16) + `"open_sale"`
  for (bids, first_seat) in [([9, 14, 15, 16], 1), ([10, 13, 14, 15], 0), ([9, 10, 11, 14], 1)] {
    for turn in 1..=19 {
      moves.add(`,"advance"`)
      if bids.find(turn) is some(at) { moves.add(`,{"address":` + "{(first_seat + at) % 2}" + "}") }
    }

    moves.add(`,"next_lot"`)
  }

  theory = `{"style":"armed","order":{"first":"a","second":"b","third":"c","spare":"d"}}`
  ball_moves = turns(24) + `"next_lot",` + turns(10) + `{"address":0}`
  sale = turns(7) + `{"address":0},` + turns(4) + `"advance"`
  museum_moves = turns(24) + `{"address":-2},"open_sale",` + sale
  attic = saved_game(4, moves, flawless_attic_digests, `"is_over":true`)
  masque = saved_game(5, ball_moves, ball_digests, "\"theories\":[[1,{theory}]]")
  museum = saved_game(9, museum_moves, museum_excuse_digests, `"is_over":false`)
  latest = `[["attic",` + attic + `],["masque",` + masque + `],["museum",` + museum + `]]`
  tab = open_blank_tab()
  tab.store(:local, "was-that-a-bid.settings", `{"pace":"brisk","is_muted":true}`)
  tab.store(
    :local,
    season_key,
    `{"latest":` + latest + `,"best":[["attic",3]],"best_fees":[["attic",310]]}`,
  )
  tab
}

test "games from before there were backups come back whole, with the best results and settings" {
  tab = open_browser_without_backup()
  for _ in 0..2 {
    tab.visit("/?evening=attic&seed=4")
    wait(1s)
    expect tab.count(role(:dialog)) == 0
    expect tab.texts(css(".results dd")) == ["12 of 12", "0", "£1,500", "£310"]

    tab.click("All evenings")
    expect tab.is_visible(role(:img, "3 of 3 gavels"))
    expect tab.texts(css(".best-fee")) == ["Best fee £310"]

    tab.click("Resume The Masked Ball")
    expect tab.count(role(:dialog)) == 0 and tab.is_visible("Practice lot 2 of 5")
    expect tab.count(css(".beat")) == 34 and tab.count(css(".sentence")) == 1
    expect patience(tab) == ["Patience 13", "Patience 14", "Patience 14"]
    expect tab.is_visible("Pace: Brisk") and tab.attribute("Sound", "aria-pressed") == "false"

    // This saves, so the second time round comes after a save by this version.
    choose_style(tab, 0, 1)
    choose_style(tab, 0, 1)

    tab.visit("/?evening=museum&seed=9")
    expect tab.count(role(:dialog)) == 0 and tab.count(css(".sale .beat")) == 12
    expect tab.texts(css(".sale .beat b")) == ["caught", "missed", "missed"]
  }

  second = open_tab(tab.address())
  step(tab, 2)
  expect second.count(css(".sale .beat")) == 14 and second.screen() == tab.screen()
}

test "a save that would now pay another commission is out of date" {
  tab = open_at_sale("attic", 1)
  run_lot(tab, every_bid[0])
  tab.visit("/")
  season = tab.stored(:local, season_key) else panic("nothing was saved")
  tab.store(:local, season_key, season.replace(`"nonstop_lots":[1]`, `"nonstop_lots":[]`))
  tab.click("Resume The Attic Clearance")
  expect is_asking(tab) and shows_nothing_played(tab)
}

// A test can't edit the rules, but it has the same effect to edit what they're given.
type Edit = untouched | other_seed | other_evening | lost_turn | other_seat_asked

fn edited(season: Str, kind: Edit, seed: Int) -> Text {
  match kind {
    :untouched => season
    :other_seed => season.replace(`"seed":` + "{seed},", `"seed":` + "{seed + 1},")
    :other_evening => season.replace("masque", "museum")
    :lost_turn => season.replace(`"moves":["advance",`, `"moves":[`)
    :other_seat_asked => season.replace(`{"address":0}`, `{"address":1}`)
  }
}

// Plays whole lots and then part of one, with a theory, and speaks to the first seat now and then.
fn play_partway(tab: BrowserTab, practice_lot_count: Int, is_in_sale: Bool, edit rng: Rng) {
  choose_style(tab, rng.below(3), rng.between(1, 7))
  for lot in 1..=practice_lot_count + 1 {
    is_last = lot > practice_lot_count
    for turn in 1..=(if is_last { rng.between(3, 23) } else { 24 }) {
      step(tab)
      if turn % 9 == 3 { tab.press("1") }
    }

    if is_last { return }
    if lot == practice_lot_count and is_in_sale { open_sale(tab) } else { tab.click("Next lot") }
  }
}

test "a saved game comes back exactly as it was played, or not at all" {
  set_time_limit(120s)
  (practice_lot_count, is_in_sale) = each((0, false), (2, false), (1, true))
  var rng = random.new(practice_lot_count)
  seed = rng.below(1_000_000)
  tab = open_muted("/?evening=masque&seed={seed}")
  play_partway(tab, practice_lot_count, is_in_sale, edit rng)
  played = tab.screen()
  expect open_tab(tab.address()).screen() == played
  season = tab.stored(:local, season_key) else panic("nothing was saved")

  for kind in Edit.all {
    tab.visit("/")
    tab.store(:local, season_key, edited(season, kind, seed))
    tab.click(css(".ticket [aria-label^=Resume]"))
    if kind == :untouched {
      expect tab.screen() == played
    } else {
      expect is_asking(tab) and shows_nothing_played(tab)
    }
  }
}
