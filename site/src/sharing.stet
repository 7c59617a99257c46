// Links that replay a line for a friend, or challenge them to beat one.
import browser
import router
import widgets/toasts
import ./address
import ./challenge { Challenge }
import ./cone_line { ConeLine }
import ./game
import ./play
import ./towns { Fixture }

task follow_link {
  if router.query("challenge") is some(code) {
    open_challenge(code)
  } else if router.query("line") is some(code) {
    replay_linked_line(code)
  }
}

fn open_challenge(code: Str) {
  if Challenge.from_code(code) is some(dare) {
    game.visit(:challenge(dare))
  } else {
    toasts.show("That link's town couldn't be read.", kind: :warning)
    address.forget_challenge()
    address.forget_line()
  }
}

fn replay_linked_line(code: Str) {
  if Fixture.from_name(router.query("town") else "") is some(fixture)
      and ConeLine.from_code(code) is some(line) {
    game.replay_link(fixture, line)
    dare = if play.stage is :playing(_, _) { " Can you match it, or beat it?" } else { "" }
    toasts.show("This line came with your link.{dare}")
  } else {
    toasts.show("That link's line couldn't be read.", kind: :warning)
    address.forget_line()
  }
}

pub fn share_line(fixture: Fixture) {
  line = play.line else return
  copy_link("town={fixture.name}&line={line.code()}", "Copied a link that replays this line.")
}

pub fn challenge_a_friend(dare: Challenge) {
  copy_link("challenge={dare.code()}", "Copied a link that challenges a friend to beat this line.")
}

action copy_link(query: Text, success: Text) {
  skip if running

  here = window.location
  if await Clipboard.write("{here.origin}{here.pathname}?{query}") {
    toasts.show(success, kind: :success)
  } else {
    toasts.show("This browser wouldn't copy the link.", kind: :error)
  }
}
