import system { FakeLog, FakeStdout }

test "the robots map all that they can return from, by way of the charger" {
  var stdout = FakeStdout.new()
  code = with Console = edit stdout, Log = FakeLog.new() { main() }
  expect code == 0
  expect stdout.out.utf8_lossy() == """
    ada recharges at 13,3
    bo recharges at 13,3
    ada recharges at 13,3
    bo recharges at 13,3
    ada recharges at 13,3
    #######################
    #H....#.....#.........#
    #.###.#.###.#.#######.#
    #...#...#~~..C..#.....#
    ###.#####~#####.#.#####
    #.......~~..??#.#.????#
    #######################
    east of 17,5: needs a range of 38
    east of 11,5: needs a range of 38
    Everyone is home after 92 rounds, and the map is incomplete.

    """
}
