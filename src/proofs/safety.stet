// Why the rounds of each outage agree with what the lanes alone say about safety.
part of survey

// An outage topples a site just if its first round overloads one.
proof fn first_round_decides(network: Network, outage: Outage) {
  require follows_rules(outage, network.sites, network.regions)
  claim (toppled_sites(outage) > 0) == overloads(network, outage.lost)
  claim toppled_sites(outage) > 0 or outage.settled().is_up == all_but(network, outage.lost)

  prove outage.rounds[0].is_up == all_but(network, outage.lost)
  prove overloads(network, outage.lost) == (outage.rounds.size > 1)
}

proof fn harmless_means_safe(survey: Survey) {
  spec network = survey.network
  claim every each in survey.outages {
    (toppled_sites(each) > 0) == overloads(network, each.lost)
      and each.settled().stranded == demand_stranded(network.regions, each.settled().is_up)
  }

  claim survives_any_loss(network)
    == (toppled_sites(survey.outages[0]) <= 0 and every each in survey.outages[1..] {
      toppled_sites(each) <= 0 and each.settled().stranded == 0
    })

  prove every each in survey.outages {
    (toppled_sites(each) > 0) == overloads(network, each.lost)
      and (toppled_sites(each) > 0 or each.settled().is_up == all_but(network, each.lost))
  } by {
    first_round_decides(network, each)
  }

  prove every at, each in survey.outages[1..] { each.lost == at }
  prove every site in 0..network.sites.size {
    (not overloads(network, site) and not strands_at_once(network, site))
      == (toppled_sites(survey.outages[1..][site]) <= 0
        and survey.outages[1..][site].settled().stranded == 0)
  }
}
