// Every outage, or the suggested moves, as plain text for a review or a ticket.
import ./advisor { follow_all, nothing_helps }
import ./suggestion { FirstChoices }
import ./survey { Survey }

pub fn format(survey: Survey) -> Text {
  var text = "{survey.verdict()}\n"
  for at, outage in survey.outages {
    text.add("\n{survey.chain_text(outage)}\n")
    text.add(round_lines(survey, at))
    text.add(spare_line(survey, at))
  }

  text
}

fn round_lines(survey: Survey, outage: Size) -> Text {
  chain = survey.outages[outage].chain()
  var text = ""
  for at, round in survey.outages[outage].rounds {
    text.add("  round {at + 1}: {round.served().with_commas()} served")
    text.add(", {round.stranded.with_commas()} stranded")
    if chain.get(at) is some(withdrawing) {
      for id in withdrawing {
        excess = -survey.site_spare(outage, at, id)
        text.add("; {survey.network.sites[id].name} is {excess.with_commas()} over")
      }
    }

    text.add("\n")
  }

  text
}

fn spare_line(survey: Survey, outage: Size) -> Text {
  last_round = survey.outages[outage].last_round()
  var text = "  spare: {survey.spare(outage).with_commas()} in all"
  for id, site in survey.network.sites {
    if survey.outages[outage].settled().is_up[id] {
      text.add("; {site.name} {survey.site_spare(outage, last_round, id).with_commas()}")
    }
  }

  text + "\n"
}

pub fn format_suggestions(survey: Frozen<Survey>, first_choices: FirstChoices) -> Text {
  advice = follow_all(survey, first_choices)
  var text = "{survey.verdict()}\n"
  if advice.has_found_nothing() { return "{text}{nothing_helps}\n" }
  for each in advice.planned {
    better = survey.outage_names(each.better).join(", ")
    text.add("{survey.network.lane_line(each.region)} # better: {better}\n")
  }

  "{text}{advice.search.survey.verdict()}\n"
}
