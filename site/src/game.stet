// What the player can do in a game, and all that has to follow from it. This file is in charge of
// the venue, the line in play, the hints and the address, and it enters each score.
//
// There are three ways to leave a finished line.
// - Moving on, by `clear`, gives the line its score, and takes any link out of the address.
// - Carrying it on, by `start_line`, gives it its score too. Escape could still bring it back, so a
//   link stays until the new cones are finished.
// - If another tab changes its town, two_tabs.stet drops it with no score.
import widgets/toasts
import ./address
import ./cone_line { ConeLine }
import ./following
import ./geometry { Point }
import ./hints
import ./play
import ./season
import ./stroke { can_carry_on }
import ./towns { Fixture }
import ./two_tabs
import ./venue { Venue }
import ./wording
import ./workshop

pub fn visit(next: Venue) {
  if next == venue.current { return }

  // This comes first, so that the line is entered for the town where it was drawn.
  clear()
  if venue.current is :challenge(_) { address.forget_challenge() }
  venue.switch_to(next)
  following.stop()
  hints.start_over()
}

pub fn build() {
  visit(:my_town)
  clear()
  following.stop()
  venue.start_building()
}

pub fn give_hint() {
  hints.give()
  clear()
}

pub fn clear() {
  score_unseen()
  address.forget_line()
  play.remove_line()
}

// Carries on the finished line if its last cone is within reach, and otherwise starts a new one.
pub fn start_line(start: Point) {
  // The old line counts either way. Scoring it comes first, since that can find its town changed.
  score_unseen()

  if play.finished_line is some(laid) and can_carry_on(laid, start) {
    play.carry_on(laid)
  } else {
    clear()
    play.start_new_line(start)
  }
}

pub fn finish_line() {
  if play.stage is :drawing(stroke, _) and stroke.line != stroke.before { address.forget_line() }
  play.finish_stroke()
}

// This is for a page that has just opened, so there's nothing to move on from.
pub fn replay_link(place: Fixture, laid: ConeLine) {
  venue.switch_to(:league(place))
  play.try_line(laid, :link)
}

// Returns true if the line is the player's new best.
pub fn skip_to_score() -> ignorable Bool {
  play.take_all_turns()
  enter_any_score()
}

// A line that's left while its drivers are still switching counts all the same.
fn score_unseen() {
  if not play.is_switching { return }
  is_new_best = skip_to_score()
  if is_new_best {
    toasts.show(wording.new_best(venue.current.title(), play.minutes_saved), kind: :success)
  }
}

fn enter_any_score() -> ignorable Bool {
  if play.stage is :playing(go, :player) and go.score is some(final) {
    return match venue.current {
      :league(place) => season.enter(place, go.line, final.minutes_saved())
      :my_town => enter_in_my_town(go.line)
      :challenge(_) => false
    }
  }

  false
}

fn enter_in_my_town(take line: ConeLine) -> Bool {
  news = two_tabs.catch_up()
  not two_tabs.drops_line(news) and workshop.enter(line)
}

// The first few switches are slow enough to read about, and then the pace picks up.
task take_turns {
  run while play.is_switching
  restart on play.line

  var pause = 900ms
  loop {
    await sleep(pause)
    play.take_a_turn()
    enter_any_score()
    pause = max(pause - 100ms, 250ms)
  }
}
