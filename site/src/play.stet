// The line that's on the map, whose it is, and what it does to the traffic. game.stet decides when
// a line is scored and when it goes.
import ./attempt { Attempt }
import ./challenge { Challenge }
import ./cone_line { ConeLine }
import ./geometry { Point }
import ./score { Medal }
import ./stroke { Stroke }
import ./traffic { Stranded }
import ./venue
import ./workshop

// A line that came in a link is someone else's work, so nothing that it wins is kept.
pub type Author = player | link

// A line has `missed` if it crosses no street. Canceling a stroke goes back to the `earlier` stage.
pub type Stage =
  | waiting
  | drawing(stroke: Stroke, earlier: Stage)
  | missed(ConeLine, Author)
  | refused(ConeLine, Author)
  | playing(Attempt, Author)

// Only a finished line has an author.
fn Stage.author(self) -> Author? {
  match self {
    :waiting | :drawing(_, _) => none
    :missed(_, author) | :refused(_, author) | :playing(_, author) => author
  }
}

pub var stage = Stage.waiting

pub live line: ConeLine? = match @stage {
  :waiting => none
  :drawing(stroke, _) => stroke.line
  :missed(laid, _) | :refused(laid, _) => laid
  :playing(go, _) => go.line
}

pub live finished_line: ConeLine? = if @stage is :drawing(_, _) { none } else { @line }

// These two follow the line while it's being drawn, so the player can see what it would do.
pub live crossed: List<Size> = if @line is some(laid) { venue.plan.crossed_by(laid) } else { [] }
pub live stranded = venue.usual.stranded_by(@crossed)

// The streets that are drawn as closed. A line that has been refused closes none.
pub live coned_off: List<Size> = if @stage is :refused(_, _) { [] } else { @crossed }

pub live final_score = if @stage is :playing(go, _) { go.score } else { none }
pub live minutes_saved = @final_score?.minutes_saved() else 0

pub live medal: Medal? = if venue.gold is some(goal) {
  Medal.earned(@minutes_saved, goal.minutes)
} else {
  none
}

pub live is_medal_withheld = @stage.author() == :link and @medal is not none

// What the line on the map would ask of a friend. The league's lines are shared instead.
pub live challenge_on_offer: Challenge? = match (venue.current, @stage) {
  (:my_town, :playing(go, _)) if @minutes_saved > 0 => Challenge.of(workshop.town, go.line)
  (:challenge(dare), :playing(go, _)) if @minutes_saved > 0 => Challenge.of(dare.town, go.line)
  else => none
}

pub live is_switching = @stage is :playing(_, _) and @final_score is none

pub live latest_switcher = if @is_switching and @stage is :playing(go, _) {
  go.switches.last()?.driver
} else {
  none
}

// The traffic that's on the map.
pub live shown = if @stage is :playing(go, _) { go.now } else { venue.usual }

// The attempt that's being scored is for the town and the closures that the page shows.
tested claim if @stage is :playing(go, _) {
  go.before == venue.usual and go.now.closed == @coned_off and not @coned_off.is_empty()
}

tested claim if @stage is :refused(_, _) { not @stranded.is_empty() }
tested claim if venue.is_building { venue.current is :my_town and @stage is :waiting }

pub fn remove_line() { @stage = :waiting }

pub fn start_new_line(start: Point) { @stage = :drawing(Stroke(ConeLine(start)), :waiting) }

pub fn carry_on(laid: ConeLine) { @stage = :drawing(Stroke(laid), @stage) }

pub fn extend_stroke(target: Point) {
  if edit @stage is :drawing(stroke, _) { stroke.extend_to(target) }
}

pub fn cancel_stroke() {
  if @stage is :drawing(_, earlier) { @stage = copy earlier }
}

pub fn finish_stroke() {
  :drawing(stroke, earlier) = copy @stage else return

  // A link's line is someone else's work until it closes a street that it didn't come with.
  is_still_from_link =
    earlier.author() == :link and @crossed == venue.plan.crossed_by(stroke.before)
  try_line(stroke.line, if is_still_from_link { :link } else { :player })
}

// Every line starts from the same usual evening, so the same line always gets the same score.
pub fn try_line(laid: ConeLine, author: Author) {
  if venue.plan.crossed_by(laid).is_empty() {
    @stage = :missed(laid, author)
  } else {
    @stage = Stage.playing(Attempt(venue.plan, laid), author) catch Stranded(_) {
      Stage.refused(laid, author)
    }
  }
}

// Lets one driver switch, or else gives the score.
pub fn take_a_turn() {
  if edit @stage is :playing(go, _) { go.advance() }
}

pub fn take_all_turns() {
  if edit @stage is :playing(go, _) { go.finish() }
}
