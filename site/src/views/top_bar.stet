import icons { Icon }
import ../state/draft
import ../state/studio
import ./examples_menu { ExamplesMenu }
import ./help { HelpButton }
import ./icon_button { IconButton }
import ./sending { SendButton }
import ./strip { PictureStrip }

pub view TopBar() {
  <header class="top-bar">
    <h1>"Fireworks " <em>"on the Count"</em></h1>
    <IconButton label="Undo" data-edits="" disabled={not draft.can_undo} on.click={studio.undo()}>
      <Icon name={icons.undo_2}/>
    </IconButton>
    <IconButton label="Redo" data-edits="" disabled={not draft.can_redo} on.click={studio.redo()}>
      <Icon name={icons.redo_2}/>
    </IconButton>
    <IconButton
      label="Clear the sky"
      data-edits=""
      disabled={draft.drawing.is_empty()}
      on.click={studio.clear()}
    >
      <Icon name={icons.trash_2}/>
    </IconButton>
    <ExamplesMenu/>
    <HelpButton/>
    <SendButton/>
    <PictureStrip/>
  </header>
}
