import system { FakeLog, FakeStdout }

test "the demo's door and block come out as they do by hand" {
  var stdout = FakeStdout.new()
  code = with Console = edit stdout, Log = FakeLog.new() { main() }
  expect code == 0
  expect stdout.out.utf8_lossy() == """
    A door on two hinges has 1 freedom.
      At the handle, a push is force (0, 12, 0), moment (0, 0, 0) about (4/5, 0, 1), with power 24/5.
      At the hinge, it's force (0, 12, 0), moment (-12, 0, 48/5) about (0, 0, 0), with power 24/5.
      The hinges resist the push: false
      The hinges resist the door's weight: true
      The push is a pure_force, and with the weight a mixture.
      Their central axis is through (5036/12545, 150/2509, 9/2509) along (0, 12, -200), pitch -60/2509.
    A block on three smooth pins has 3 freedoms.
      pure_spin: spin (0, 0, 1), velocity (0, 0, 0) at (0, 0, 0)
      pure_slide: spin (0, 0, 0), velocity (1, 0, 0) at (0, 0, 0)
      pure_slide: spin (0, 0, 0), velocity (0, 1, 0) at (0, 0, 0)
    With two more at its side, it has 1 freedom.
      pure_slide: spin (0, 0, 0), velocity (1, 0, 0) at (0, 0, 0)

    """
}
