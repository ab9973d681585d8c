import browser
import icons { Icon }
import router
import widgets/toasts
import ../session

pub view CopyLink() {
  <button on.click={copy_link()}><Icon name={icons.link}/>"Copy link"</button>
}

action copy_link() {
  skip if running

  session.update_address()
  if await Clipboard.write("{window.origin}{router.url}") {
    toasts.show("Link copied. It opens these same rules.", kind: :success)
  } else {
    toasts.show("This browser wouldn't copy it. Use the link in the address bar.", kind: :warning)
  }
}
