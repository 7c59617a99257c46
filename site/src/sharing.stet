// Links that replay a line for a friend.
import browser
import router
import widgets/toasts
import ./cone_line { ConeLine }
import ./game
import ./towns { Fixture }

task replay_linked_line {
  code = router.query("line") else return
  if Fixture.from_name(router.query("town") else "") is some(fixture)
      and ConeLine.from_code(code) is some(line) {
    game.replay_shared(fixture, line)
    dare = if game.play is :playing(_) { " Can you match it, or beat it?" } else { "" }
    toasts.show("This line came with your link.{dare}")
  } else {
    toasts.show("That link's line couldn't be read.", kind: :warning)
    forget_link()
  }
}

// Takes the link out of the address, and leaves whatever else is there.
pub fn forget_link() {
  address = URL(window.location.href) catch _ { panic("the page's own address is a URL") }
  query = address.search_params
  if not query.has("town") and not query.has("line") { return }

  query.delete("town")
  query.delete("line")
  window.history.replace_state(window.history.state, "", address)
}

pub action copy_link(fixture: Fixture) {
  skip if running

  line = game.line else return
  here = window.location
  if await Clipboard.write(
    "{here.origin}{here.pathname}?town={fixture.name}&line={line.code()}"
  ) {
    toasts.show("Copied a link that replays this line.", kind: :success)
  } else {
    toasts.show("This browser wouldn't copy the link.", kind: :error)
  }
}
