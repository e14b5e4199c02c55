// The game that's being played.
import ./campaign
import ./notice { Notice }
import ./rules/grid { Spot }

pub var puzzle = copy campaign.levels[0].puzzle
pub var dam = copy campaign.levels[0].puzzle.dam
pub var notice = Notice.nothing

pub fn melt(spot: Spot) {
  @dam.melt(spot) catch reason {
    if reason is :dry | :breaks_a_word { @notice = :refused(spot, reason) }
    return
  }

  @notice = :nothing
}
