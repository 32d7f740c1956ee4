import ./screens { Screen, dominoes, down, left, right }

test "each round shows the loads, who has moved, and that the queries add up" {
  var screen = Screen(dominoes)
  first = screen.press("\t{down}\r")
  expect first.contains("Round 1 of 3") and first.contains("a lost")
  expect first.contains("16 10 -6") and first.contains("north a → b")
  expect first.contains("1,221 served + 0 stranded = 1,221 demand")

  second = screen.press(right)
  expect second.contains("b out, round 1") and second.contains("21 15 -6")
  expect second.contains("north b → c") and second.contains("east c ")

  third = screen.press(right)
  expect third.contains("east c → stranded") and third.contains("1,216 5,000 3,784")
  expect third.contains("1,216 served + 5 stranded = 1,221 demand")

  expect screen.press(right) == third
  expect screen.press(left.repeat(3)) == first
}

test "the lanes can't be changed behind the rounds, and Enter goes back to them" {
  var screen = Screen(dominoes)
  before = screen.press("\t{down}")
  expect screen.press("\r{down}>\r") == before
}
