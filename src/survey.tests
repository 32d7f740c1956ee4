import ./lanes_file

fn survey_of(text: Str) -> Survey { Survey(lanes_file.parse(text)) }

test "every site is lost in turn, after the case with no outage" {
  all = survey_of("site a 9\nsite b 1\nsite c 1\nregion one 2 a b c\nregion two 2 a c b")
  expect all.outages.map(each => all.chain_text(each)) == ["all sites up", "a → b+c", "b", "c"]
  expect all.verdict() == "Of 3 outages, 1 would topple other sites and 1 would strand queries"
  expect not all.is_safe()
}

test "lanes that survive every outage are safe" {
  all = survey_of("site a 2\nsite b 2\nregion one 2 a b")
  expect all.is_safe() and all.verdict() == "No single outage topples a site or strands a query"
}

test "lanes aren't safe if queries are stranded, even though nothing topples" {
  all = survey_of("site a 2\nregion one 2 a")
  expect all.verdict() == "Of 1 outage, 0 would topple other sites and 1 would strand queries"
  expect not all.is_safe()
}

test "an overload that needs no outage comes before anything else" {
  all = survey_of("site a 1\nsite b 2\nsite c 2\nregion one 2 a b c")
  expect all.verdict() == "Sites are overloaded even with no outage" and not all.is_safe()
  expect all.chain_text(all.outages[0]) == "all sites up → a"
}

test "stranding more queries is worse than toppling more sites" {
  sites = "site a 9\nsite b 1\nsite c 1\nsite d 9\n"
  topples_two = survey_of(sites + "region one 2 a b c d")
  topples_one = survey_of(sites + "region one 2 a b d")
  strands = survey_of(sites + "region one 2 a")
  expect topples_two.worse_than(topples_one) == [1] and strands.worse_than(topples_two) == [1]
  expect topples_two.worse_than(each(strands, topples_two)).is_empty()
}

test "a site's spare is negative in just the round in which it withdraws" {
  all = survey_of("site a 9\nsite b 1\nsite c 7\nregion one 2 a b c")
  expect all.outages[1].failure_of(0) == :lost and all.outages[1].failure_of(1) == :withdrawn(1)
  expect all.outages[1].failure_of(2) is none
  expect all.site_spare(1, 0, 1) == -1 and all.site_spare(1, 0, 2) == 7
  expect all.site_spare(1, 1, 2) == 5 and all.spare(1) == 5 and all.spare(0) == 15
}
