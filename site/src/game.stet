// What's being played, and everything that the player can do to it.
import widgets/toasts
import ./attempt { Attempt }
import ./challenge { Challenge }
import ./cone_line { ConeLine }
import ./following
import ./geometry { Point }
import ./hints
import ./score { Medal }
import ./season
import ./sharing
import ./stroke { Stroke, can_carry_on }
import ./towns { Fixture }
import ./traffic { Stranded }
import ./venue { Venue }
import ./wording
import ./workshop

// A line has `missed` if it crosses no street. Canceling a stroke goes back to the `earlier` play.
pub type Play =
  | waiting
  | drawing(stroke: Stroke, earlier: Play)
  | missed(ConeLine)
  | refused(ConeLine)
  | playing(Attempt)

pub var play = Play.waiting

// Whether the line in play came in a link. That's someone else's work, so its medal isn't kept.
var is_shared = false

pub live line: ConeLine? = match @play {
  :waiting => none
  :drawing(stroke, _) => stroke.line
  :missed(laid) | :refused(laid) => laid
  :playing(go) => go.line
}

pub live finished_line: ConeLine? = if @play is :drawing(_, _) { none } else { @line }

// These two follow the line while it's being drawn, so the player can see what it would do.
pub live crossed: List<Size> = if @line is some(laid) { venue.plan.crossed_by(laid) } else { [] }
pub live stranded = venue.usual.stranded_by(@crossed)

// The streets that are drawn as closed. A line that has been refused closes none.
pub live coned_off: List<Size> = if @play is :refused(_) { [] } else { @crossed }

pub live final_score = if @play is :playing(go) { go.score } else { none }
pub live minutes_saved = @final_score?.minutes_saved() else 0

pub live medal: Medal? = if venue.gold is some(goal) {
  Medal.earned(@minutes_saved, goal.minutes)
} else {
  none
}

pub live is_medal_withheld = @is_shared and @medal is not none

// What the line on the map would ask of a friend. The league's lines are shared instead.
pub live challenge_on_offer: Challenge? = match (venue.current, @play) {
  (:my_town, :playing(go)) if @minutes_saved > 0 => Challenge.of(workshop.town, go.line)
  (:challenge(dare), :playing(go)) if @minutes_saved > 0 => Challenge.of(dare.town, go.line)
  else => none
}

pub live is_switching = @play is :playing(_) and @final_score is none

pub live latest_switcher = if @is_switching and @play is :playing(go) {
  go.switches.last()?.driver
} else {
  none
}

// The traffic that's on the map.
pub live shown = if @play is :playing(go) { go.now } else { venue.usual }

// The attempt that's being scored is for the town and the closures that the page shows.
tested claim if @play is :playing(go) {
  go.before == venue.usual and go.now.closed == @coned_off and not @coned_off.is_empty()
}

tested claim if @play is :refused(_) { not @stranded.is_empty() }
tested claim if venue.is_building { venue.current is :my_town and @play is :waiting }

pub fn visit(next: Venue) {
  if next == venue.current { return }

  // This comes first, so that the line is entered for the town where it was drawn.
  clear()
  if venue.current is :challenge(_) { sharing.forget_challenge() }
  venue.switch_to(next)
  following.stop()
  hints.start_over()
}

pub fn build() {
  visit(:my_town)
  clear()
  following.stop()
  venue.start_building()
}

pub fn give_hint() {
  hints.give()
  clear()
}

// Every way of leaving a line comes through here, so a finished line always gets its score, and a
// link never outstays its line.
pub fn clear() {
  if @is_switching { score_unseen() }
  sharing.forget_link()
  @is_shared = false
  @play = :waiting
}

// This is for a line whose town has changed under it, which leaves nowhere to enter it.
pub fn drop_line() {
  @play = :waiting
  following.stop()
}

// Carries on the finished line if its last cone is within reach, and otherwise starts a new one.
pub fn start_line(start: Point) {
  // The old line counts either way. Scoring it comes first, since that can find its town changed.
  if @is_switching { score_unseen() }

  if @finished_line is some(laid) and can_carry_on(laid, start) {
    @play = :drawing(Stroke(laid), @play)
  } else {
    clear()
    @play = :drawing(Stroke(ConeLine(start)), :waiting)
  }
}

pub fn extend_line(target: Point) {
  if edit @play is :drawing(stroke, _) { stroke.extend_to(target) }
}

pub fn cancel_line() {
  if @play is :drawing(_, earlier) { @play = copy earlier }
}

pub fn finish_line() {
  :drawing(stroke, _) = copy @play else return
  if stroke.line != stroke.before { sharing.forget_link() }

  // A link's line is someone else's work until it closes a street that it didn't come with.
  try_line(
    stroke.line,
    is_from_link: @is_shared and @crossed == venue.plan.crossed_by(stroke.before),
  )
}

// Every line starts from the same usual evening, so the same line always gets the same score.
pub fn try_line(laid: ConeLine, is_from_link: Bool = false) {
  @is_shared = is_from_link
  if venue.plan.crossed_by(laid).is_empty() {
    @play = :missed(laid)
  } else {
    @play = Play.playing(Attempt(venue.plan, laid)) catch Stranded(_) { Play.refused(laid) }
  }
}

// This is for a page that has just opened, so there's nothing to move on from.
pub fn replay_shared(place: Fixture, laid: ConeLine) {
  venue.switch_to(:league(place))
  try_line(laid, is_from_link: true)
}

// Returns true if the line is the player's new best.
pub fn skip_to_score() -> ignorable Bool {
  if edit @play is :playing(go) { go.finish() }
  enter_any_score()
}

fn score_unseen() {
  is_new_best = skip_to_score()
  if is_new_best {
    toasts.show(wording.new_best(venue.current.title(), @minutes_saved), kind: :success)
  }
}

fn enter_any_score() -> ignorable Bool {
  if @play is :playing(go) and go.score is some(final) and not @is_shared {
    return match venue.current {
      :league(place) => season.enter(place, go.line, final.minutes_saved())
      :my_town => workshop.enter(go.line)
      :challenge(_) => false
    }
  }

  false
}

// The first few switches are slow enough to read about, and then the pace picks up.
task take_turns {
  run while @is_switching
  restart on @line

  var pause = 900ms
  loop {
    await sleep(pause)
    if edit @play is :playing(go) { go.advance() }
    enter_any_score()
    pause = max(pause - 100ms, 250ms)
  }
}
