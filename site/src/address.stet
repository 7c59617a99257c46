// Takes a link out of the page's address, with no reload and no new step for Back.
import browser

pub fn forget_line() { take_from_address(["town", "line"]) }

pub fn forget_challenge() { take_from_address(["challenge"]) }

// Leaves whatever else is in the address.
fn take_from_address(names: [Str]) {
  url = URL(window.location.href) catch _ { panic("the page's own address is a URL") }
  query = url.search_params
  if not names.any(name => query.has(name)) { return }

  for name in names { query.delete(name) }
  window.history.replace_state(window.history.state, "", url)
}
