// The state of the interface, and what the operator can do to it. This module knows nothing about
// the screen or the keys.
import ./network { Network }

pub type App { pub readonly network: Network, pub readonly region: Size = 0 }

pub fn App.new(take network: Network) -> App { App { network } }

pub fn App.select_region(edit self, region: Size) {
  require region < @network.regions.size

  @region = region
}
