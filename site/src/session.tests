test "a bid sounds like any other gesture until it's asked about" {
  var evening = Evening(:attic, 1), answers = List<Effect?>()
  for turn in 1..=8 {
    evening.play(:advance)
    expect effect_of(:advance, evening) == :fidget
    if turn % 2 == 1 { continue }
    evening.play(:address(1))
    answers.push(effect_of(:address(1), evening))
  }

  expect answers == [:no, :no, :yes, :yes]
}
