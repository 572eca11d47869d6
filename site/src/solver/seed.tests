import ../testing/scenes { sketched, tape, three_posts }

test "a survey starts from landmarks, along their longest side" {
  var scene = three_posts([("Ann", :witness, 4.0, 30.0)])
  tape(edit scene, [("P", "Ann", 30.0), ("Q", "Ann", 30.0)])
  baseline = Baseline { origin: 1, ahead: 2 }
  expect seeds(Network.of(scene)).first()
    == Seed { baseline, apex: 0, length: 10.0, is_oriented: true }
}

test "the sketch isn't trusted for which side a witness stood on" {
  var scene =
    sketched([("Ann", :witness, 4.0, 3.0), ("P", :sign, 0.0, 0.0), ("Q", :sign, 8.0, 0.0)])
  tape(edit scene, [("P", "Ann", 5.0), ("Q", "Ann", 5.0)])
  expect seeds(Network.of(scene)).is_empty()
  tape(edit scene, [("P", "Q", 8.0)])
  expect seeds(Network.of(scene)).first() is some(Seed { apex: 0, is_oriented: false, .. })
}
