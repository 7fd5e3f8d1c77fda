// Sending a dare as a link, and opening one. It goes in the link's fragment, which no server sees.
import browser
import icons { Icon }
import router
import ./commands { run }
import ./game
import ./rules/dare { Dare, read_dare, write_dare }
import ./rules/floor { Entry }

const prefix = "dare="

// The latest link couldn't be played, and the player has done nothing since.
pub var is_smudged = false

pub fn forget_smudge() { @is_smudged = false }

task open_links {
  restart on router.fragment()

  fragment = router.fragment()
  text = fragment.strip_prefix(prefix) else return
  if read_dare(text) is some(sent) { run(:take_up(sent)) } else { @is_smudged = true }
  router.replace(Href.on_this_site(router.url.cut('#').0) else "/")
}

data Copied { entry: Entry, link: Text, is_on_clipboard: Bool }

pub view DareButton() {
  var copied: Copied? = none

  action copy_link() {
    restart if running

    entry = game.visit.floor.entry()
    link = "{window.origin}{window.location.pathname}#{prefix}{write_dare(Dare(game.drawing))}"
    is_on_clipboard = await Clipboard.write(link)
    @copied = Copied { entry, link, is_on_clipboard }
  }

  <button disabled={not game.drawing.lasts_until_dawn()} on.click={copy_link()}>
    <Icon name={icons.link}/>"Copy a dare"
  </button>
  if @copied is some(copied) and copied.entry == game.visit.floor.entry() {
    <input
      id="dare-link"
      aria-label="Your dare's link"
      readonly
      value={copied.link}
      on.focus={document.element("input#dare-link").select()}
    />
    <small role="status">
      if copied.is_on_clipboard {
        "Copied. Send it to a friend."
      } else {
        "Copy this link, and send it to a friend."
      }
    </small>
  }
}
