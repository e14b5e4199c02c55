// How far the picture has got in following the dam. It only ever moves toward the dam as it is now,
// so a move can be made or undone at any moment.
import ../rules/dam { Dam }
import ../rules/grid { Spot, Tile }

const seconds_to_fill_a_square = 0.16
const seconds_to_release = 2.2
const seconds_to_take_back = 0.3

pub const seconds_to_melt = 0.3

pub type Motion {
  // The seconds since each melted letter went.
  pub readonly melted_for: Map<Spot, F64> = Map(),
  // How full each wet spot is, from 0 to 1.
  pub readonly fullness: Map<Spot, F64> = Map(),
  // How far the water has run into the valley and the village, from 0 to 1.
  pub readonly drain: F64 = 0.0,
  pub readonly spill: F64 = 0.0,
}

pub fn Motion.new() -> Motion { Motion {} }

pub fn Motion.advance(edit self, dam: Dam, seconds: F64) {
  @melted_for.retain((spot, _) => dam.melted.has(spot))
  for spot in dam.melted { @melted_for.get_or_insert(spot, 0.0) += seconds }

  @fullness.retain((spot, _) => dam.water.has(spot))
  for spot, _ in dam.water {
    if dam.grid.at(spot) == :lake {
      @fullness[spot] = 1.0
    } else if @feeder_of(spot) is not none {
      @fullness[spot] = min(@fullness_of(spot) + seconds / seconds_to_fill_a_square, 1.0)
    }
  }

  @drain = released(@drain, @has_reached(dam, :valley), seconds)
  @spill = released(@spill, @has_reached(dam, :village), seconds)
}

pub fn Motion.fullness_of(self, spot: Spot) -> F64 { @fullness.get(spot) else 0.0 }

// A full neighbor, which water can come from.
pub fn Motion.feeder_of(self, spot: Spot) -> Spot? {
  spot.neighbors().first_where(neighbor => @fullness_of(neighbor) >= 1.0)
}

fn Motion.has_reached(self, dam: Dam, ground: Tile) -> Bool {
  @fullness.any((spot, _) => dam.grid.at(spot) == ground)
}

fn released(share: F64, is_open: Bool, seconds: F64) -> F64 {
  change = if is_open { seconds / seconds_to_release } else { -seconds / seconds_to_take_back }
  (share + change).clamp(0.0, 1.0)
}
