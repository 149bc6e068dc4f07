// Keeps the draft in the browser, as one card that all tabs share. It's loaded as the page opens,
// saved whole after each change, and replaced by any card that another tab saves.
import json
import storage
import ../art/examples { Example }
import ../rules/card { Card }
import ./draft
import ./studio

// This area outlasts a browser that's killed.
live saved = storage.slot(
  "card",
  "",
  from_text: card_text,
  area: :unsent,
  on.outside_change: follow_other_tab(),
)

// The first versions of the page kept the card here. It's only read.
live saved_earlier = storage.slot("card", "")

// The slot sets aside a copy of what this refuses, such as a card from a later version of the page.
fn card_text(stored: Str) -> Text? {
  text = try json.try_decode<Text>(stored)
  if Card.decode(text) is none { none } else { text }
}

pub fn load() -> Card {
  found = Card.decode(@saved.value) else Card.decode(@saved_earlier.value)
  found else Card { pictures: [Example.birthday.drawing()] }
}

pub fn save() { @saved.set(draft.card.encode()) }

fn follow_other_tab() {
  latest = Card.decode(@saved.value) else return
  before = copy draft.drawing
  draft.adopt(latest)

  // A line that's under the pen mustn't land in some other picture.
  if draft.drawing != before { studio.cancel_gesture() }
}
