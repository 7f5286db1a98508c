import system { FakeLog, FakeStdout }

test "the robots map all that they can return from" {
  var stdout = FakeStdout.new()
  code = with Console = edit stdout, Log = FakeLog.new() { main() }
  expect code == 0
  expect stdout.out.utf8_lossy() == """
    #######################
    #H....#.....#.........#
    #.###.#.###.#.#######?#
    #...#...#~~.....#?????#
    ###.#####~#####.#?#####
    #.......~~....#.#?????#
    #######################
    south of 21,1: needs a range of 58
    Everyone is home after 102 rounds, and the map is incomplete.

    """
}
