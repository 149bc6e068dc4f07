// The strip, with the steps that Undo and Redo can take it through.
import extra/undo
import ./strip { Change, Strip }

const max_steps = 200

// The strip as a step has left it. Choosing a picture isn't a step, so this also keeps which one
// was current before the step and after it, for Undo and Redo to go back to.
data Snapshot { strip: Strip, current_before: Int = 0, current_after: Int = 0 }

pub type History { now: Snapshot, others: undo.History<Snapshot> }

pub fn History.new(take strip: Strip) -> History {
  History { now: Snapshot { strip }, others: undo.History<Snapshot>.new(max_steps: max_steps) }
}

pub fn History.strip(self) -> Strip { @now.strip }
pub fn History.can_undo(self) -> Bool { @others.can_undo() }
pub fn History.can_redo(self) -> Bool { @others.can_redo() }

pub fn History.choose(edit self, index: Int) { @now.strip.choose(index) }

// Makes a change, if the strip allows it, as one step that can be undone.
pub fn History.take_step(edit self, change: Change) {
  if not @now.strip.allows(change) { return }
  changed = @now.strip.changed(change)
  @others.record(@now)
  @now = Snapshot {
    strip: changed,
    current_before: @now.strip.current,
    current_after: changed.current,
  }
}

pub fn History.undo(edit self) {
  affected = @now.current_before
  if @others.undo(edit @now) { @choose(affected) }
}

pub fn History.redo(edit self) {
  if @others.redo(edit @now) { @choose(@now.current_after) }
}
