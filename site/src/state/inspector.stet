// Whether the firing plan is open, and which of its rockets is being pointed at.
import ./draft
import ./studio

pub var is_open = false

// Rockets are numbered from 1, in the order that they go up.
pub var picked: Int? = none

// The sky moves aside for the plan, which would bend a line that was still under the pen.
pub fn open() {
  studio.release()
  (@is_open, @picked) = (true, none)
}

pub fn close() { @is_open = false }
pub fn pick(number: Int?) { @picked = number }

// Once the picture is divided afresh, the number would mean some other rocket, or none.
task forget_pick {
  restart on draft.drawing, draft.settings.limit, draft.settings.rocket_count

  @picked = none
}
