// The state of the interface, and what the operator can do to it. This module knows nothing about
// the screen or the keys.
import ./network { Network }
import ./outage { Outage }
import ./survey { Survey }

pub type App {
  // This is frozen because the whole App is copied for each key.
  pub readonly survey: Frozen<Survey>,
  // The selected rows.
  pub readonly region: Size = 0,
  pub readonly outage: Size = 0,
}

pub fn App.new(take network: Network) -> App { App { survey: Frozen.of(Survey(network)) } }

pub fn App.network(self) -> read Network { @survey.network }

pub fn App.selected_outage(self) -> read Outage { @survey.outages[@outage] }

pub fn App.select_region(edit self, region: Size) {
  require region < @network().regions.size

  @region = region
}

pub fn App.select_outage(edit self, outage: Size) {
  require outage < @survey.outages.size

  @outage = outage
}
