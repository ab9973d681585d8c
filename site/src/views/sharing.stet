import browser
import icons { Icon }
import router
import widgets/dialog
import widgets/toasts
import ../chat
import ../session

// The text for the chat that the browser wouldn't copy, for as long as it's shown.
var refused_text: Text? = none

pub view CopyLink() {
  <button on.click={copy_link()}><Icon name={icons.link}/>"Copy link"</button>
}

action copy_link() {
  skip if running

  if await Clipboard.write(current_link()) {
    toasts.show("Link copied. It opens these same rules.", kind: :success)
  } else {
    toasts.show("This browser wouldn't copy it. Use the link in the address bar.", kind: :warning)
  }
}

pub view CopyForChat() {
  <button on.click={copy_for_chat()}>
    <Icon name={icons.message_square}/>"Copy for chat"
  </button>
}

// A browser can take its time to answer, and a second press may be for another setup.
action copy_for_chat() {
  restart if running

  // The link is for the saved rules and the odds are for those shown, so they have to be the same.
  session.end_preview()
  text = chat.write(session.saved, session.old_odds, session.house_odds, current_link())
  if await Clipboard.write(text) {
    toasts.show("Text copied for the chat.", kind: :success)
  } else {
    @refused_text = text
  }
}

// This doesn't use extra/code_view, since the text isn't code, and a plain field can show it
// already selected.
pub view CopyByHand() {
  text = @refused_text else return

  <dialog.Dialog aria-labelledby="copy-by-hand" on.close={@refused_text = none}>
    <h2 id="copy-by-hand">"Couldn't copy the text"</h2>
    <p>"This browser wouldn't allow it. You can copy it by hand from here."</p>
    <textarea
      aria-label="Text for the chat"
      readonly
      autofocus
      value={text}
      on.mount={element.select()}
    ></textarea>
    <footer><button on.click={@refused_text = none}>"Close"</button></footer>
  </dialog.Dialog>
}

fn current_link() -> Text {
  session.update_address()
  "{window.origin}{router.url}"
}
