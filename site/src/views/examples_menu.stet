// The menu of examples, which asks before one replaces someone's own work.
import icons { Icon }
import widgets/dialog
import widgets/menus
import ../art/examples { Example }
import ../state/draft
import ../state/studio

pub view ExamplesMenu() {
  <menus.Menu class="ghost" aria-label="Examples">
    view label() {
      <Icon name={icons.images}/><span class="wide-only">"Examples"</span>
    }
    for example in Example.all {
      <menus.MenuItem data-edits="" on.click={open_example(example)}>
        {example.label}
      </menus.MenuItem>
    }
  </menus.Menu>
}

action open_example(example: Example) {
  skip if running

  studio.release()
  loop {
    asked_about = copy draft.drawing
    if not await may_replace_picture() { return }

    // Another tab may have put some other picture in its place meanwhile.
    if draft.drawing == asked_about { break }
  }

  studio.redraw(example.drawing())
}

// Undo isn't saved, so a picture that's replaced is gone once the page is closed.
fn may_replace_picture() -> Bool {
  drawing = draft.drawing
  if drawing.is_empty() or Example.all.any(it => it.drawing() == drawing) { return true }
  detail = "Undo can bring yours back, but only until you close or reload this page."
  await dialog.confirm("Replace your picture?", detail: detail, accept: "Replace")
}
