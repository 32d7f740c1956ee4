// Keeps track of the operator's lanes, so that none is lost without a trace. This is a lane's life:
//
// 1. Once it's changed, it's unsaved, since the file may have another lane for its region.
// 2. A save puts it in the file, and it's remembered in `mine_in_file`.
// 3. A reload may replace it, and it then goes to `replaced_saved`, or to `replaced_unsaved` if it
//    was still unsaved. A later save of the same lane takes it back to step 2.
// 4. When the program ends, the lanes that are replaced or unsaved are printed.
//
// In each method, `shown` has the lanes that are on the screen.
import ./network { Network }
import ./survey { Survey }

// Lanes are kept and compared as their `Network.lane_line`, such as "r1: b a c". A reload can
// renumber the sites and regions and change every figure, and that text depends on none of those.
pub type Ledger {
  // The lanes as they were opened, reloaded or last saved.
  pub readonly baseline: Frozen<Survey>,
  // The lanes that failed saves since then may have left in the file.
  pub readonly unsettled: List<Frozen<Survey>> = [],
  // The lanes that the operator changed, and that the file has or may have.
  mine_in_file: List<Text> = [],
  // Each of these is oldest first, and has no lane twice.
  pub readonly replaced_saved: List<Text> = [],
  pub readonly replaced_unsaved: List<Text> = [],
}

pub fn Ledger.new(take opened: Frozen<Survey>) -> Ledger { Ledger { baseline: opened } }

// Whether the file may have another lane for this region.
pub fn Ledger.is_unsaved(self, shown: Network, region: Size) -> Bool {
  lane = shown.regions[region].lane
  lane != @baseline.network.regions[region].lane
    or @unsettled.any(each => lane != each.network.regions[region].lane)
}

// Whether the file may have other lanes than these.
pub fn Ledger.has_unsaved(self, shown: Network) -> Bool {
  shown != @baseline.network or @unsettled.any(each => shown != each.network)
}

pub fn Ledger.unsaved_lines(self, shown: Network) -> List<Text> {
  claim every at, region in shown.regions {
    if @is_unsaved(shown, at) { result.has(shown.lane_line(region)) }
  }

  claim if not @has_unsaved(shown) { result.is_empty() }

  var lines = List<Text>()
  for at, region in shown.regions {
    if @is_unsaved(shown, at) { lines.push(shown.lane_line(region)) }
  }

  lines
}

spec fn is_own_work(ledger: Ledger, shown: Network, line: Text) -> Bool {
  ledger.mine_in_file.has(line)
    or ledger.replaced_unsaved.has(line)
    or ledger.replaced_saved.has(line)
    or any at, region in shown.regions {
      ledger.is_unsaved(shown, at) and shown.lane_line(region) == line
    }
}

pub fn Ledger.after_save(take self, shown: Frozen<Survey>) -> Ledger {
  spec was = old self
  spec lanes = shown.network
  claim result.baseline == shown and result.unsettled.is_empty()

  // A lane that was replaced is forgotten only once it has been saved.
  claim every line in was.replaced_saved {
    result.replaced_saved.has(line) or has_lane(lanes, line)
  }

  claim every line in was.replaced_unsaved {
    result.replaced_unsaved.has(line) or has_lane(lanes, line)
  }

  // The operator's lanes that a save writes are remembered, in case a reload takes them away.
  claim every line: Text {
    if has_lane(lanes, line) and is_own_work(was, lanes, line) { result.mine_in_file.has(line) }
  }

  mine = @unsaved_lines(shown.network) + @mine_in_file + @replaced_saved + @replaced_unsaved
  Ledger {
    baseline: shown,
    mine_in_file: look_up(mine, shown.network).found,
    replaced_saved: look_up(@replaced_saved, shown.network).missing,
    replaced_unsaved: look_up(@replaced_unsaved, shown.network).missing,
  }
}

// After a save that failed, but may have replaced the file.
pub fn Ledger.after_unsettled_save(take self, shown: Frozen<Survey>) -> Ledger {
  // Every unsaved lane stays unsaved, and no lane is forgotten.
  spec was = old self
  claim result.baseline == was.baseline and result.unsettled == was.unsettled + [shown]
  claim every line in was.mine_in_file { result.mine_in_file.has(line) }
  claim result.replaced_saved == was.replaced_saved
  claim result.replaced_unsaved == was.replaced_unsaved

  @mine_in_file += @unsaved_lines(shown.network)
  @unsettled.push(shown)
  self
}

// The unsaved lanes that reloading would replace. After a failed save, that's all of them, since a
// power loss could undo even a lane that the file has.
pub fn Ledger.dropped_by_reload(self, shown: Network, fresh: Network) -> List<Text> {
  unsaved = @unsaved_lines(shown)
  if @unsettled.is_empty() { look_up(unsaved, fresh).missing } else { unsaved }
}

pub fn Ledger.after_reload(self, shown: Network, fresh: Frozen<Survey>) -> Ledger {
  spec lanes = fresh.network
  claim result.baseline == fresh and result.unsettled.is_empty()

  // An unsaved lane is kept for printing, unless the file now has it. It's then remembered, in case
  // a later reload takes it away.
  claim every at, region in shown.regions {
    line = shown.lane_line(region)
    if @is_unsaved(shown, at) {
      if has_lane(lanes, line) {
        result.mine_in_file.has(line)
      } else {
        result.replaced_unsaved.has(line)
      }
    }
  }

  // So is each of the operator's saved lanes, and no other lane is printed as one of those.
  claim every line in @mine_in_file {
    if has_lane(@baseline.network, line) {
      if has_lane(lanes, line) {
        result.mine_in_file.has(line)
      } else {
        result.replaced_saved.has(line)
      }
    }
  }

  claim every line in result.replaced_saved {
    @replaced_saved.has(line) or (@mine_in_file.has(line) and not has_lane(lanes, line))
  }

  // What earlier reloads replaced is still kept.
  claim every line in @replaced_saved { result.replaced_saved.has(line) }
  claim every line in @replaced_unsaved { result.replaced_unsaved.has(line) }

  saved = look_up(@mine_in_file, @baseline.network).found
  Ledger {
    baseline: fresh,
    mine_in_file: look_up(@mine_in_file + @unsaved_lines(shown), fresh.network).found,
    replaced_saved: ordered_union(@replaced_saved, look_up(saved, fresh.network).missing),
    replaced_unsaved: ordered_union(@replaced_unsaved, @dropped_by_reload(shown, fresh.network)),
  }
}

// The lines to print when the program ends.
pub fn Ledger.printout(self, shown: Network) -> List<Text> {
  saved = under_heading(
    "# A reload replaced these saved lanes. Their sites may have changed since:",
    @replaced_saved,
  )
  dropped = under_heading(
    "# A reload replaced these unsaved lanes. Their sites may have changed since:",
    @replaced_unsaved,
  )
  unsaved = under_heading(
    "# These lanes weren't saved. Copy each one's sites into its region's line:",
    @unsaved_lines(shown),
  )

  saved + dropped + unsaved
}

fn under_heading(heading: Text, lines: [Text]) -> List<Text> {
  if lines.is_empty() { [] } else { [heading] + lines }
}

pub spec fn has_lane(network: Network, line: Text) -> Bool {
  any region in network.regions { network.lane_line(region) == line }
}

// `found` is in the order of the network's regions, and `missing` in the order that was given.
data Lookup { found: List<Text> = [], missing: List<Text> = [] }

// Divides the lanes into those that the network has and those that it doesn't.
fn look_up(lines: [Text], network: Network) -> Lookup {
  claim every line in lines {
    if has_lane(network, line) { result.found.has(line) } else { result.missing.has(line) }
  }

  claim every line in result.found { lines.has(line) and has_lane(network, line) }
  claim every line in result.missing { lines.has(line) and not has_lane(network, line) }

  if lines.is_empty() { return Lookup {} }
  wanted = Set.of(lines)
  found = network.regions.map(region => network.lane_line(region)).filter(line => wanted.has(line))
  present = Set.of(found)
  Lookup { found, missing: lines.filter(line => not present.has(line)) }
}

// The older lines, and then those of the newer that aren't among them.
fn ordered_union(older: [Text], newer: [Text]) -> List<Text> {
  claim every line: Text { result.has(line) == (older.has(line) or newer.has(line)) }

  var all = copy older
  for line in newer { all.push_unique(line) }
  all
}
