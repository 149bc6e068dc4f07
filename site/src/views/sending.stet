// Sends the show to someone, as a link.
import browser
import icons { Icon }
import widgets/dialog
import ../state/draft
import ../state/gift
import ../state/typing { Field }

pub view SendButton() {
  var is_open = false

  <button disabled={draft.card.is_empty()} aria-label="Send" on.click={@is_open = true}>
    <Icon name={icons.send}/><span class="wide-only">"Send"</span>
  </button>
  if @is_open { <SendDialog on.close={@is_open = false}/> }
}

view SendDialog(on.close) {
  var link = ""
  var notice = ""
  live has_several = draft.card.pictures.count(drawing => not drawing.is_empty()) > 1

  task write_link {
    restart on draft.card

    (@link, @notice) = (gift.link_to(draft.card), "")
  }

  action copy_link() {
    skip if running

    @notice = if await Clipboard.write(@link) {
      "Copied. Paste it in a message."
    } else {
      "This browser wouldn't copy it. Select the link and copy it yourself."
    }
  }

  <dialog.Dialog class="sending" aria-labelledby="send-title" on.close={on.close()}>
    <h2 id="send-title">"Send these fireworks"</h2>
    <p class="muted">"Whoever opens the link sees a dark sky, and lights the fuse themselves."</p>
    <form on.submit={copy_link()}>
      <label>
        if @has_several {
          "A message to appear at the last zero"
        } else {
          "A message to appear at zero"
        }
        <input
          id="message"
          dir="auto"
          maxlength={Field.message.limit}
          placeholder="Many happy returns! Love, Sam"
          autocomplete="off"
          value={draft.message}
          on.beforeinput={typing.before_input(:message, event.handle)}
          on.input={draft.set_message(value)}
        />
        <small class="warning" role="status">
          if typing.is_full(:message, draft.message) {
            "The message is full, at {Field.message.limit} characters."
          }
        </small>
      </label>
      <label>
        "Link"
        <input id="link" readonly value={@link} on.focus={document.element("input#link").select()}/>
        <small role="status">{@notice}</small>
      </label>
      <footer>
        <button type="button" on.click={on.close()}>"Close"</button>
        <button class="primary"><Icon name={icons.link}/>"Copy link"</button>
      </footer>
    </form>
  </dialog.Dialog>
}
