// Every outage as plain text, for a review or a ticket.
import ./network { Network }
import ./outage { Outage }
import ./survey { Survey }

pub fn format(survey: Survey) -> Text {
  var text = "{survey.verdict()}\n"
  for outage in survey.outages {
    text.add("\n{survey.chain_text(outage)}\n")
    text.add(round_lines(survey.network, outage))
    text.add(spare_line(survey.network, outage))
  }

  text
}

fn round_lines(network: Network, outage: Outage) -> Text {
  chain = outage.chain()
  var text = ""
  for at, round in outage.rounds {
    text.add("  round {at + 1}: {round.served().with_commas()} served")
    text.add(", {round.stranded.with_commas()} stranded")
    if chain.get(at) is some(withdrawing) {
      for id in withdrawing {
        site = network.sites[id]
        text.add("; {site.name} is {(round.loads[id] - site.limit).with_commas()} over")
      }
    }

    text.add("\n")
  }

  text
}

fn spare_line(network: Network, outage: Outage) -> Text {
  settled = outage.settled()
  var text = "  spare: {outage.spare(network.sites).with_commas()} in all"
  for id, site in network.sites {
    if settled.is_up[id] {
      text.add("; {site.name} {(site.limit - settled.loads[id]).with_commas()}")
    }
  }

  text + "\n"
}
