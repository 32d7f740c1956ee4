// The styles and measurements that the screens share.
import extra/tui { Style }
import ./network { Network }

pub const plain = Style {}
pub const bold = Style { bold: true }
pub const muted = Style { dim: true }
pub const good = Style { color: :green }
pub const warning = Style { color: :yellow }
pub const bad = Style { color: :red }
pub const failed = Style { color: :red, strike: true }

// A dialog takes this many columns for its border and padding.
pub const dialog_margin = 4

// The columns that the longest name takes.
pub fn site_name_width(network: Network) -> Size {
  network.sites.map(site => tui.display_width(site.name)).max() else 0
}

// A site's name can count on this many columns. Past that, it may be cut short for what's beside
// it.
pub const site_name_cap = 24

pub fn capped_site_name_width(network: Network) -> Size {
  min(site_name_width(network), site_name_cap)
}

pub fn region_name_width(network: Network) -> Size {
  network.regions.map(region => tui.display_width(region.name)).max() else 0
}
