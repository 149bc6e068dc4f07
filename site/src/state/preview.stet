// What a press on the sky would do, which is shown before it's made.
import ../rules/drawing { Drawing, Spot, Stroke }
import ./studio
import ./toolbox

// Where a mouse or the crosshair is resting over the sky.
pub var hover: Spot? = none

pub fn hover_over(spot: Spot?) { @hover = spot }

// The words or the stamp that's about to be placed.
pub live ghost = ghost_strokes()

fn ghost_strokes() -> List<Stroke> {
  chosen = studio.figure else return []
  if studio.gesture is not none or (@hover is none and toolbox.has_just_placed) { return [] }
  chosen.placed((@hover else studio.middle_of_sky).point(), studio.frame)
}

// Whether the picture can hold what a gesture or a preview would add to it.
pub live has_room = Drawing.of(studio.strokes + @ghost) is not none
