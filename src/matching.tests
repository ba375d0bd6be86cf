// Each spare is named after its position, from S0 for the lightest.
pub fn stock(weights: [Weight]) -> List<Spare> {
  var spares = List<Spare>()
  for index, weight in weights.sorted() { spares.push(Spare { serial: "S{index}", weight }) }
  spares
}

// What's chosen to go opposite a blade of 100 g, with a tolerance of 1 g.
fn chosen_from(weights: [Weight]) -> Text {
  match choose(stock(weights), 100, 100, 1) {
    some(:single(spare)) => "{spare.weight}"
    some(:pair(lighter, heavier)) => "{lighter.weight} and {heavier.weight}"
    none => "nothing"
  }
}

test "the closest single spare wins, even over a perfect pair" {
  expect chosen_from([99.2, 100.3, 100.9, 105, 105]) == "100.30"
  expect chosen_from([101, 105, 105]) == "101.00"
}

test "of two spares that are equally close, the lighter is chosen" {
  expect chosen_from([99.5, 100.5]) == "99.50"
}

test "with no single spare, the pair that's nearest in weight is chosen" {
  expect chosen_from([101.01, 105, 105]) == "105.00 and 105.00"
  expect chosen_from([40, 40, 97, 97.9, 104, 104]) == "97.00 and 97.90"
}

test "of two pairs that are equally near, the better matched is chosen" {
  expect chosen_from([97, 97.9, 102.8, 103]) == "102.80 and 103.00"
  expect chosen_from([97, 97.2, 102.1, 103]) == "97.00 and 97.20"
}

test "nothing is chosen if no two spares match" {
  expect chosen_from([]) == "nothing"
  expect chosen_from([90]) == "nothing"
  expect chosen_from([90, 91.01, 110]) == "nothing"
}

test "a pair is chosen if there's no opposite blade to match" {
  expect choose(stock([100, 100.5]), none, 100, 1) is some(:pair(_, _))
  expect choose(stock([100]), none, 100, 1) is none
}
