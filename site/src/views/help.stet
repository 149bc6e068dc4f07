import icons { Icon }
import widgets/dialog
import widgets/shortcuts
import ../state/commands
import ./icon_button { CloseButton, IconButton }

pub view HelpButton() {
  var is_open = false

  <IconButton label="How it works" on.click={@is_open = true}>
    <Icon name={icons.circle_question_mark}/>
  </IconButton>
  if @is_open { <Help on.close={@is_open = false}/> }
}

view Help(on.close) {
  <dialog.Dialog class="help" aria-labelledby="help-title" on.close={on.close()}>
    <header>
      <h2 id="help-title">"How it works"</h2>
      <CloseButton on.click={on.close()}/>
    </header>
    <p>
      "Your lines are turned into dots, and dots of one color that are near each other share a "
      "rocket. Then the page works backward through gravity and drag, to find how each spark has "
      "to leave its burst in order to be on its dot at zero."
    </p>
    <p>
      "Nothing steers a spark after that. The moment after zero is played in slow motion, and you "
      "can drag the timeline to see any of it again."
    </p>
    <p>
      "A show can have up to five pictures, which are fired in turn, each with a zero of its own. "
      "Add them with the strip at the top, and set the time between them in the firing plan."
    </p>
    <p>
      "The page chooses how many rockets to use. For one for each year, fill in “Rockets for each "
      "picture” in the firing plan. It says so if a picture needs more, or has too few sparks."
    </p>
    <div class="keys wide-only">
      <section>
        <h3>"While drawing"</h3>
        <shortcuts.Sheet commands={commands.studio_commands}/>
      </section>
      <section>
        <h3>"During a show"</h3>
        <shortcuts.Sheet commands={commands.show_commands}/>
        <p class="muted">
          "While drawing, 1 to 7 choose a color. Tab to the sky to draw with the arrow keys and "
          "Space. Shift takes smaller steps."
        </p>
      </section>
    </div>
  </dialog.Dialog>
}
