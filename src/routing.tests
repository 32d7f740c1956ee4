import ./lanes_file

fn traffic_with(is_up: [Bool]) -> Traffic {
  text = """
    site a 100
    site b 100
    site c 100
    region north 1 a b c
    region south 20 c a
    region east 300 b
    """
  route(lanes_file.parse(text), copy is_up)
}

test "every region uses its first choice while that's up, even past its limit" {
  traffic = traffic_with([true, true, true])
  expect traffic.loads == [1, 300, 20] and traffic.stranded == 0
}

test "a region skips the sites that are down" {
  expect traffic_with([false, true, true]).loads == [0, 301, 20]
  expect traffic_with([false, false, true]).loads == [0, 0, 21]
}

test "a region with no site left is stranded, even though a site outside its lane is up" {
  traffic = traffic_with([false, true, false])
  expect traffic.served() == 301 and traffic.stranded == 20
  expect traffic_with([false, false, false]).stranded == 321
}
