import random
import ./network { Network }
import ./outage_model { ModelOutage, model_headline, model_outages }
import ./suggestion_model { model_all, strained_network }
import ./untidy_files { random_network }

fn model_lines(plan: Network, outage: ModelOutage) -> List<Text> {
  var lines: List<Text> = ["", outage.chain_text(plan)], each_spare = ""
  for at, round in outage.rounds {
    var line = "  round {at + 1}: {round.served} served, {round.stranded} stranded"
    each_spare.clear()
    for id, site in plan.sites {
      load = round.loads[id] else continue
      if load > site.limit { line.add("; {site.name} is {load - site.limit} over") }
      each_spare.add("; {site.name} {site.limit - load}")
    }

    lines.push(line)
  }

  lines + ["  spare: {outage.spare} in all{each_spare}"]
}

test "the whole report on a random network agrees with a slow model" (seed: u32) {
  var rng = random.new(seed)
  plan = random_network(edit rng)
  outages = model_outages(plan)
  lines = [model_headline(outages)] + outages.flat_map(outage => model_lines(plan, outage))
  expect format(Survey(plan)) == lines.join("\n") + "\n"
}

test "the suggested moves agree with a slow model, however the regions are listed" (
  seed: u32,
  rule: FirstChoices,
) {
  var rng = random.new(seed)
  plan = strained_network(edit rng)
  moves = model_all(plan, rule is :allowed)
  ending: Text = if moves.last() is some(last) {
    model_headline(model_outages(last.after))
  } else {
    "No single move helps"
  }

  lines = [model_headline(model_outages(plan))]
    + moves.map(move => "{move.name()}: {move.lane()} # better: {move.better.join(", ")}")
    + [ending]

  var shuffled = copy plan.regions
  rng.shuffle(edit shuffled)
  survey = Frozen.of(Survey(Network(plan.sites, shuffled)))
  expect format_suggestions(survey, rule) == lines.join("\n") + "\n"
}
