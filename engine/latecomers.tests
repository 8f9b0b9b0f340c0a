test "a latecomer waits until its leak has grown, and then never again" {
  var latecomers = Latecomers.new()
  latecomers.note([(3, 0.5)])
  expect latecomers.hold(4, 0.5) is none
  expect latecomers.hold(3, 0.56) == 0.5625
  expect latecomers.hold(3, 0.5625) is none

  // It's explored by now, and has to be open however little it holds.
  expect latecomers.hold(3, 0.01) is none
}
