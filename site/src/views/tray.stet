// The row above the dock, which has the chosen tool's options, or a line of advice.
import ../art/lettering
import ../art/stamps { Stamp }
import ../state/crosshair
import ../state/draft
import ../state/preview
import ../state/studio
import ../state/toolbox
import ../state/typing { Field }

pub view Tray() {
  <p class="hint" class.warning={@warning != ""} role="status">
    if @warning != "" { {@warning} } else { {@hint} }
  </p>
  match toolbox.tool {
    :words => <WordsTray/>
    :stamp => <StampTray/>
    :pen | :eraser => {}
  }
}

live hint: Str = match toolbox.tool {
  :pen if crosshair.is_shown => "Arrow keys move the cross. Space starts a line, and ends it."
  :eraser if crosshair.is_shown => "Arrow keys move the cross, and Space removes a line."
  :pen if draft.drawing.is_empty() => "Draw anything in the sky: a cake, a name, a spiky durian."
  :pen => "Draw in the sky, and sparks will meet your lines at zero."
  :eraser => "Rub a line to remove it."
  :words if toolbox.words.is_blank() => "Type a name or a wish."
  :words | :stamp if crosshair.is_shown => "Arrow keys move it, and Space places it."
  :words => "Now press the sky where it should go."
  :stamp => "Press the sky where it should go."
}

live warning = if toolbox.tool == :words { reasons_for_loss(toolbox.words).join(" ") } else { "" }

// Each reason that something typed won't be written.
fn reasons_for_loss(words: Str) -> List<Text> {
  var reasons = List<Text>()
  if typing.is_full(:words, words) {
    reasons.push("The field is full, at {Field.words.limit} characters.")
  }

  if lettering.has_gaps(words) {
    reasons.push("Some of that has no firework letters. Use the pen for it.")
  }

  if not preview.has_room {
    reasons.push("The sky has no room for that. Erase something first.")
  }

  reasons
}

view WordsTray() {
  <form class="panel tray" on.submit={studio.place_in_middle()}>
    <input
      id="words"
      aria-label="Words to write"
      placeholder="A name or a wish"
      maxlength={Field.words.limit}
      autocomplete="off"
      autofocus
      value={toolbox.words}
      on.beforeinput={typing.before_input(:words, event.handle)}
      on.input={toolbox.set_words(value)}
    />
    <Placing/>
  </form>
}

view StampTray() {
  <form class="panel tray" on.submit={studio.place_in_middle()}>
    <div class="stamps" role="group" aria-label="Stamp to place">
      for stamp in Stamp.all {
        <button
          type="button"
          class="ghost icon"
          aria-label={stamp.label}
          aria-pressed={toolbox.stamp == stamp}
          data-tip={stamp.label}
          on.click={toolbox.choose_stamp(stamp)}
        >
          <Thumbnail stamp={stamp}/>
        </button>
      }
    </div>
    <Placing/>
  </form>
}

view Placing() {
  <input
    type="range"
    aria-label="Size"
    data-tip="Size"
    min="30"
    max="200"
    step="5"
    value={toolbox.percent}
    on.input={toolbox.resize(value)}
  />
  <button disabled={studio.figure is none} data-edits="once" data-tip="Place it in the middle">
    "Place"
  </button>
}

view Thumbnail(stamp: Stamp) {
  live figure = stamp.figure(toolbox.ink)

  (low, high) = @figure.corners()

  <svg viewBox="{low.x} {-high.y} {high.x - low.x} {high.y - low.y}" aria-hidden="true">
    for i, curve in @figure.curves key i {
      <polyline
        stroke={curve.ink.color}
        points={curve.points.map(point => "{point.x.round()},{-point.y.round()}").join(" ")}
      />
    }
  </svg>
}
