// The strip under the map, which says what's happening and offers what can be done next.
import ./attempt { Attempt }
import ./cone_line { ConeLine }
import ./game
import ./hints
import ./play
import ./season
import ./sharing
import ./tools
import ./venue
import ./wording
import ./workshop

data Remark { headline: Text, detail: Text }

live remark = match play.stage {
  :waiting if venue.is_building => while_building()
  :waiting => Remark {
    headline: "Drag a line of cones across the streets you want to close.",
    detail: if hints.streets.is_empty() { story() } else { hint() },
  }
  :drawing(stroke, _) => while_drawing(stroke.line)
  :missed(_, _) => Remark {
    headline: "That line crosses no street.",
    detail: "Start on one side of a street, and let go on the other.",
  }
  :refused(_, _) => Remark {
    headline: "Refused! {@stranding}",
    detail: "No street was closed. Draw another line.",
  }
  :playing(go, _) => while_playing(go)
}

live crossed_names = venue.plan.street_names(play.crossed)
live stranding = "{wording.people(venue.drivers, play.stranded)} would have no way home."

fn story() -> Text {
  match venue.current {
    :league(place) => place.story()
    :my_town => "There are no medals here, and only your own best to beat."
    :challenge(dare) => "A friend's line saves {dare.gold.minutes.with_noun("minute", "minutes")} here. Can you beat it?"
  }
}

fn hint() -> Text {
  opening = "Gold takes {hints.gold_streets.size.with_noun("street", "streets")}"
  names = venue.plan.street_names(hints.streets).join(", ")
  if hints.have_run_out { "{opening}: {names}." } else { "{opening}, including {names}." }
}

fn while_building() -> Remark {
  headline = if venue.is_unfinished {
    "This town can't be played yet. {wording.missing(workshop.town)}"
  } else {
    "Ready to play. The usual evening takes {venue.usual.total_minutes().with_commas()} min in all."
  }

  detail = match (tools.objection, tools.anchor) {
    (some(breach), _) => "Careful! {wording.refusal(breach)}"
    (none, some(junction)) => "Now pick the junction to join to junction {junction + 1}."
    (none, none) => Text(tools.tool.advice)
  }

  Remark { headline, detail }
}

fn while_drawing(line: ConeLine) -> Remark {
  detail = "{line.cones_left().with_noun("cone", "cones")} left. Escape cancels."
  if not play.stranded.is_empty() { return Remark { headline: "Careful! {@stranding}", detail } }
  if play.crossed.is_empty() { return Remark { headline: "Laying cones…", detail } }
  Remark { headline: "Closing {wording.short_list(@crossed_names)}…", detail }
}

// No line beats a league town's gold, so only a challenge ever gets these words.
fn triumph(minutes_saved: Int) -> Text {
  gold = venue.gold else return ""
  lead = minutes_saved - gold.minutes
  if lead > 0 {
    " You beat the challenge by {lead.with_noun("minute", "minutes")}."
  } else {
    ""
  }
}

fn while_playing(go: Attempt) -> Remark {
  closed = wording.list(@crossed_names)
  if go.score is some(final) {
    switches = go.switches.size.with_noun("switch", "switches")
    return Remark {
      headline: wording.verdict(final.minutes_saved()) + triumph(final.minutes_saved()),
      detail: "You closed {closed}. After {switches}, nobody can do better alone.",
    }
  }

  detail = match go.switches.last() {
    some(switch) => wording.switched(venue.plan, switch, go.now.routes[switch.driver])
    none => "You closed {closed}."
  }

  Remark { headline: "The drivers are switching routes, one at a time…", detail }
}

pub view Commentary() {
  <div
    class="commentary"
    class.foul={not play.stranded.is_empty() or venue.is_unfinished}
    tabindex="-1"
  >
    <div class="words">
      <p class="headline" role="status">{@remark.headline}</p>
      <p class="detail">{@remark.detail}</p>
    </div>
    if play.stage is not :drawing(_, _) and not venue.is_building { <Choices/> }
  </div>
}

// The score can arrive just as Skip is pressed, so whatever takes its place is harmless.
view Choices() {
  if not play.is_switching and play.medal is not some(:gold) and not hints.have_run_out {
    <button on.click={game.give_hint()}>"Hint"</button>
  }
  if play.line is not none {
    <button on.click={game.clear()}>"Clear"</button>
  } else if venue.best_line is some(best) {
    <button on.click={play.try_line(best, :player)}>"My best line"</button>
  }
  if play.medal is some(:gold)
      and venue.fixture is some(here)
      and here.next_to_win(season.golds) is some(next) {
    <button class="primary" on.click={game.visit(:league(next))}>"Next town"</button>
  }
  if play.is_switching {
    <button class="last" on.click={game.skip_to_score()}>"Skip to the score"</button>
  } else if play.final_score is not none and venue.fixture is some(here) {
    <button class="last" on.click={sharing.share_line(here)}>"Share this line"</button>
  } else if play.challenge_on_offer is some(dare) {
    <button class="last" on.click={sharing.challenge_a_friend(dare)}>"Challenge a friend"</button>
  } else if play.final_score is not none {
    // There's nothing to share, so this holds Skip's place. Otherwise Clear would slide into it,
    // and a late press on Skip would wipe the score.
    <span class="last"></span>
  }
}
