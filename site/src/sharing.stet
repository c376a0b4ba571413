// Sending a made or received site as a link, and opening one.
import browser
import icons { Icon }
import router
import widgets/toasts
import ./custom { Custom }
import ./links
import ./saved
import ./whereabouts

// The site goes after the #, so it never reaches a server.
const marker = "site="

pub var links_opened = 0

task open_link {
  restart on router.fragment()

  // A link may have been cut short in the marker itself.
  fragment = router.fragment()
  if fragment.is_empty() or not (fragment.starts_with(marker) or marker.starts_with(fragment)) {
    return
  }

  // Otherwise each reload would open it again.
  router.replace(router.with_current_query("/"))
  found = links.read(fragment.strip_prefix(marker) else "") else return toasts.show(
    "That link can't be opened. It may have been cut short or changed.",
    kind: :warning,
    duration: 0s,
  )

  whereabouts.open(:play(saved.receive(found)))
  @links_opened += 1
}

pub view Sharing(own: Custom) {
  var origin = window.origin
  live link = links.write(own).map(code => "{@origin}/#{marker}{code}")

  action copy_link(text: Text) {
    skip if running

    if await Clipboard.write(text) {
      toasts.show("The link is copied.", kind: :success)
    } else {
      toasts.show("This browser wouldn't copy the link, so copy it from its field.", kind: :warning)
      Window.focus("link")
    }
  }

  <section class="sharing" aria-label="Sending">
    if own.par is some(par) and @link is some(text) {
      <strong class="par">"Par {par.ropes}"</strong>
      <input id="link" aria-label="Link" readonly value={text}/>
      <button on.click={copy_link(text)}><Icon name={icons.link}/>"Copy link"</button>
    } else {
      <p class="par muted">"No par and no link yet. Your first quiet night here brings both."</p>
    }
  </section>
}
