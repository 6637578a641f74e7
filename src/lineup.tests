fn lined_up(bundles: [List<Size>]) -> List<Size>? {
  var lineup = Lineup(bundles[0])
  for bundle in bundles[1..] { lineup = try lineup.joined_by(bundle) }
  places = lineup.places()
  places.keys().sorted_by(link => places[link])
}

test "a bundle goes at whichever end it overlaps" {
  expect lined_up([[3, 2], [4, 3], [2, 1]]) == [1, 2, 3, 4]
}

test "a bundle in the middle splits the blocks at its ends" {
  expect lined_up([[2, 1, 3], [5, 4, 3], [4, 2, 3]]) == [1, 2, 3, 4, 5]
}

test "a ring, a fork or a gap can't be lined up" {
  expect lined_up([[1, 2], [2, 3], [3, 1]]) is none
  expect lined_up([[1, 2], [2, 3], [2, 4]]) is none
  expect lined_up([[1, 2, 3], [2, 3, 4], [1, 2, 4]]) is none
}
