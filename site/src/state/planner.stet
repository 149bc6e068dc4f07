// Plans the draft's rockets, for the firing plan to describe and for Launch to fire.
import ../rules/show { Show, settings_for }
import ../rules/volley { Volley }
import ./draft
import ./studio
import ./theater

// How many pictures are fired before the current one.
pub live turn = draft.strip.pictures[..draft.strip.current].count(it => not it.is_empty())

// The current picture's rockets, as the show would fire them.
pub live volley = Volley(draft.drawing, settings_for(@turn, draft.settings))

pub fn launch() {
  studio.release()
  if Show.of(draft.card) is some(show) { theater.launch(show) }
}
