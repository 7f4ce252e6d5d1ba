// What the viewer can change: where the roads run, where the mills stand, and what fields grow.
import shading { Vec2 }
import ./tastes { Grain, Mill, MillId, mill_count }
import ./valley { Valley }

pub const most_places = 60
pub type Places = Int where 1 <= it <= most_places

// Two mills any nearer than this would share a yard.
const mill_spacing: F32 = 11

// A new road will go this many meters out of its way to save building a bridge.
const bridge_cost = 500

pub data Site { corner: Size, places: Places, favorite: Grain }

// A mill with more places has a wider yard.
pub fn Site.radius(self) -> F32 { 3.3 + F32(@places) * 0.035 }

// `is_road` has an item for each of the valley's lanes. `chosen_crops` has one for each field,
// which is none if the field is on Rotate.
pub data Layout { is_road: List<Bool>, sites: [Site?; mill_count], chosen_crops: List<Grain?> }

pub fn Layout.empty(land: Valley) -> Layout {
  Layout {
    is_road: List.filled(land.network.lanes.size, false),
    sites: [none; mill_count],
    chosen_crops: List.filled(land.fields.size, none),
  }
}

// What each field grows, given what the year has sown in it.
pub fn Layout.crops(self, sown: [Grain]) -> List<Grain> {
  List.filled_by(sown.size, field => @chosen_crops[field] else sown[field])
}

pub fn Layout.built(self) -> List<(MillId, Site)> {
  var built = List<(MillId, Site)>()
  for id in 0..mill_count {
    if @sites[id] is some(site) { built.push((id, site)) }
  }

  built
}

pub fn Layout.mills(self) -> [Mill; mill_count] {
  claim every mill in 0..mill_count {
    match @sites[mill] {
      some(site) => result[mill] == Mill { places: site.places, favorite: site.favorite }
      none => result[mill].places == 0
    }
  }

  var mills = [Mill { places: 0, favorite: :wheat }; mill_count]
  for (id, site) in @built() {
    mills[id] = Mill { places: site.places, favorite: site.favorite }
  }

  mills
}

pub fn Layout.has_road_at(self, land: Valley, corner: Size) -> Bool {
  land.network.lanes_at[corner].any(lane => @is_road[lane])
}

pub fn Layout.roads_at(self, land: Valley, corner: Size) -> List<Size> {
  land.network.lanes_at[corner].filter(lane => @is_road[lane])
}

// The lanes of the best road from a corner to any of the goals. It shares roads that are on its
// way.
pub fn Layout.plan_road(self, land: Valley, from: Size, goals: [Size]) -> List<Size> {
  ways = land.network.ways_to(goals, id => {
    lane = land.network.lanes[id]
    if @is_road[id] { return lane.meters * 3 / 4 }
    lane.meters
      + (if land.river.has(lane.from) or land.river.has(lane.to) { bridge_cost / 2 } else { 0 })
  })

  land.network.lanes_along(ways.path_from(from))
}

pub fn Layout.pave(edit self, lanes: [Size]) {
  for lane in lanes { @is_road[lane] = true }
}

pub fn Layout.cut(edit self, lanes: [Size]) {
  for lane in lanes { @is_road[lane] = false }
}

// Builds a road from a corner to the nearest one that there is.
pub fn Layout.connect(edit self, land: Valley, corner: Size) {
  on_roads = land.network.junctions().filter(other => @has_road_at(land, other))
  @pave(@plan_road(land, corner, on_roads))
}

// The nearest corner where this mill would be clear of the river and of the other mills.
pub fn Layout.free_corner_near(self, land: Valley, mill: MillId, at: Vec2) -> Size {
  corners = land.network.corners
  others = @built().filter(((id, _)) => id != mill).map(((_, site)) => corners[site.corner])
  free = land.dry_corners()
    .filter(corner => others.all(other => (corners[corner] - other).length() >= mill_spacing))
  land.network.nearest(free, at)
}

pub fn Layout.unbuilt(self) -> MillId? { MillId.of(try @sites.find_where(site => site is none)) }

// The mill whose yard a point is in.
pub fn Layout.mill_at(self, land: Valley, at: Vec2) -> (MillId, Site)? {
  @built()
    .first_where(((_, site)) => (land.network.corners[site.corner] - at).length() <= site.radius())
}

// A mill that's moved gets a road to its new door.
pub fn Layout.move_mill(edit self, land: Valley, mill: MillId, to: Vec2) {
  corner = @free_corner_near(land, mill, to)
  site = copy @sites[mill] else return
  if corner == site.corner { return }
  @sites[mill] = Site { ..site, corner }
  @connect(land, corner)
}
