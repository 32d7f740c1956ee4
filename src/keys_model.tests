// A plain model of what the main screen's keys do to the lanes, written from README.md.
import ./network { Network, Region, SiteId }
import ./suggestion_model { ModelMove, model_all, model_list }

pub table Key | typed: Str {
  up          | "\x1b[A"
  down        | "\x1b[B"
  right       | "\x1b[C"
  left        | "\x1b[D"
  later       | ">"
  earlier     | "<"
  shift_right | "\x1b[1;2C"
  shift_left  | "\x1b[1;2D"
  undo        | "u"
  save        | "s"
}

pub data Desk { regions: List<Region>, region: Int = 0, place: Int = 0 }

// `past` has the whole desk as it was before each move. `mine` names the regions whose lane in
// `saved` is my work, and `changed` those whose lane on the screen the last reload changed.
pub data KeysModel {
  opened: Network,
  now: Desk,
  saved: List<Region>,
  past: List<Desk> = [],
  replaced_unsaved: List<Text> = [],
  replaced_saved: List<Text> = [],
  mine: List<Text> = [],
  changed: List<Text> = [],
}

pub fn KeysModel.new(opened: Network) -> KeysModel {
  KeysModel { opened, now: Desk { regions: opened.regions }, saved: opened.regions }
}

pub fn KeysModel.press(edit self, key: Key) {
  match key {
    :up => @now.region -= 1
    :down => @now.region += 1
    :right => @now.place += 1
    :left => @now.place -= 1
    :later | :shift_right => @move_to(@now.place + 1)
    :earlier | :shift_left => @move_to(@now.place - 1)
    :undo => @now = @past.pop() else return
    :save => @save()
  }

  @now.region = @now.region.clamp(0, @now.regions.size - 1)
  @now.place = @now.place.clamp(0, @now.regions[@now.region].lane.size - 1)
}

fn KeysModel.save(edit self) {
  for region in copy @now.regions {
    line = @printed_line(region)
    if not @saved.has(region) or @replaced_unsaved.has(line) or @replaced_saved.has(line) {
      @mine.push_unique(region.name)
    }

    @replaced_unsaved.retain(each => each != line)
    @replaced_saved.retain(each => each != line)
  }

  @saved = @now.regions
}

fn KeysModel.move_to(edit self, place: Int) {
  if place < 0 or place >= @now.regions[@now.region].lane.size { return }
  @past.push(@now)
  edit lane = @now.regions[@now.region].lane
  site: SiteId = lane.remove(@now.place)
  lane.insert(place, site)
  @now.place = place
}

// r, pressed twice in case it asks, when the file describes this network.
pub fn KeysModel.reload(edit self, fresh: Network) {
  var next = KeysModel {
    ..KeysModel(fresh),
    replaced_unsaved: @replaced_unsaved,
    replaced_saved: @replaced_saved,
  }

  lines = fresh.regions.map(region => next.printed_line(region))
  for at, region in @now.regions {
    shown = @printed_line(region)
    saved = @printed_line(@saved[at])
    if shown != saved {
      if lines.has(shown) {
        next.mine.push(region.name)
      } else {
        next.replaced_unsaved.push_unique(shown)
      }
    }

    if @mine.has(region.name) {
      if lines.has(saved) {
        next.mine.push(region.name)
      } else {
        next.replaced_saved.push_unique(saved)
      }
    }
  }

  for at, region in fresh.regions {
    if @now.regions.any(each => each.name == region.name and @printed_line(each) != lines[at]) {
      next.changed.push(region.name)
    }
  }

  selected = @now.regions[@now.region]
  for at, region in fresh.regions {
    if region.name != selected.name { continue }
    next.now.region = at
    for place, site in region.lane {
      if fresh.sites[site].name == @opened.sites[selected.lane[@now.place]].name {
        next.now.place = place
      }
    }
  }

  self = next
}

// Enter on a row of the list of suggestions, or a if there's no row.
pub fn KeysModel.take_suggested(edit self, row: Int?, may_change_first: Bool) {
  list = model_list(@network(), may_change_first)
  if list.is_empty() { return }
  moves: List<ModelMove> = if row is some(at) {
    [list[min(at, list.size - 1)]]
  } else {
    model_all(@network(), may_change_first)
  }

  last = moves[moves.size - 1]
  @past.push(Desk { regions: @now.regions, region: moves[0].region, place: moves[0].from })
  @now = Desk { regions: last.after.regions, region: last.region, place: last.to }
}

pub fn KeysModel.network(self) -> Network { Network(@opened.sites, @now.regions) }

pub fn KeysModel.saved_network(self) -> Network { Network(@opened.sites, @saved) }

fn KeysModel.lane_of(self, region: Region) -> Text {
  region.lane.map(site => " {@opened.sites[site].name}").join("")
}

pub fn KeysModel.file_line(self, region: Region) -> Text {
  "region {region.name} {region.demand}{@lane_of(region)}"
}

pub fn KeysModel.printed_line(self, region: Region) -> Text { "{region.name}:{@lane_of(region)}" }

// What the status line says after a reload, if it has room.
pub fn KeysModel.reload_status(self) -> Text {
  if @changed.is_empty() { "Reloaded." } else { "Reloaded. Lanes changed: {@changed.join(", ")}." }
}

// The lines that should be printed if the program ended now.
pub fn KeysModel.unsaved_lines(self) -> List<Text> {
  @now.regions.filter(region => not @saved.has(region)).map(region => @printed_line(region))
}
