// The row of thumbnails that chooses the current picture, and the buttons that rearrange them.
import icons { Icon }
import widgets/tabs
import ../rules/camera { room_for }
import ../rules/drawing { Drawing, Ink, Stroke }
import ../rules/strip { Change }
import ../state/draft
import ../state/studio

pub view PictureStrip() {
  <div class="strip">
    <tabs.Tabs
      id="pictures"
      aria-label="Pictures"
      items={List.filled_by(draft.strip.pictures.size, index => Int(index))}
      selected={draft.strip.current}
      on.select={studio.choose(value)}
    >
      view label(index) {
        if draft.strip.pictures.get(index) is some(drawing) { <Thumbnail drawing={drawing}/> }
        <span class="sr-only">"Picture "</span><small>"{index + 1}"</small>
      }
    </tabs.Tabs>
    <tabs.Panel id="pictures" tabindex="-1">
      <ChangeButton change={:add} label="Add"><Icon name={icons.plus}/></ChangeButton>
      <ChangeButton change={:duplicate} label="Copy"><Icon name={icons.copy_icon}/></ChangeButton>
      <ChangeButton change={:remove} label="Remove"><Icon name={icons.x}/></ChangeButton>
      <ChangeButton change={:earlier} label="Earlier"><Icon name={icons.arrow_left}/></ChangeButton>
      <ChangeButton change={:later} label="Later"><Icon name={icons.arrow_right}/></ChangeButton>
    </tabs.Panel>
  </div>
}

view ChangeButton(change: Change, label: Str, children: view()) {
  <button
    class="ghost"
    data-edits={if change == :remove { "once" } else { "" }}
    disabled={not draft.strip.allows(change)}
    on.click={studio.rearrange(change)}
  >
    children()
    <span>{label}</span>
  </button>
}

// There's one path for each color, since a picture may have thousands of lines.
view Thumbnail(drawing: Drawing) {
  room = room_for([drawing])

  <svg
    viewBox="{-room.half_width} {-room.top} {2.0 * room.half_width} {room.top - room.bottom}"
    aria-hidden="true"
  >
    for ink in Ink.all {
      strokes = drawing.strokes.filter(stroke => stroke.ink == ink)
      if not strokes.is_empty() {
        <path stroke={ink.color} d={strokes.map(path_of).join("")}/>
      }
    }
  </svg>
}

// The "h0" makes a lone dot show.
fn path_of(stroke: Stroke) -> Text {
  "M{stroke.spots.map(spot => "{spot.x} {-spot.y}").join(" ")}h0"
}
