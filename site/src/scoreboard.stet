// The town's figures before and after, and the medals that they earn.
import icons { Icon }
import ./play
import ./score { Medal, Outcome }
import ./venue
import ./wording
import ./workshop

pub view Scoreboard() {
  live outcome = play.final_score.map(final => Outcome.of(-final.minutes_saved()))

  <section class="panel" aria-label="Scoreboard">
    <h2>"Average trip home"</h2>
    <div class="sides">
      <div class="side before"><Figures title="Before" total={venue.usual.total_minutes()}/></div>
      <div class="side after {(@outcome else :same).name}">
        <Figures title="After" total={play.final_score?.total_after()}/>
      </div>
    </div>
    <Tally/>
    if venue.gold is some(gold) { <Medals gold_minutes={gold.minutes}/> } else { <MyBest/> }
    if play.is_medal_withheld {
      <p class="withheld" role="status">
        "This medal isn't kept, because the line came from a link. Drawing it yourself would count."
      </p>
    }
  </section>
}

view Figures(title: Str, total: Int?) {
  <h3>{title}</h3>
  if total is some(minutes) {
    <p class="average">{wording.average(minutes, venue.drivers.size)}<small>" min"</small></p>
    <p class="total">"{minutes.with_commas()} min in all"</p>
  } else {
    <p class="average" class.pending={play.is_switching}>"?"</p>
    <p class="total">
      if play.is_switching { "Still switching…" } else { "Draw a line" }
    </p>
  }
}

table label(outcome: Outcome) -> Str {
  :sooner => "home sooner"
  :same   => "the same"
  :later  => "paid for it"
}

view Tally() {
  <ul class="tally">
    for outcome in Outcome.all {
      count = if play.final_score is some(final) { "{final.count(outcome)}" } else { "–" }
      <li class={outcome.name}><strong>{count}</strong>" {label(outcome)}"</li>
    }
  </ul>
}

pub view MyBest() {
  <p class="my-best">
    if workshop.best_saving is some(minutes) {
      "My best saves " <strong>{minutes.with_noun("minute", "minutes")}</strong>
    } else {
      "No best saving yet"
    }
  </p>
}

view Medals(gold_minutes: Int) {
  <ul class="medals">
    for medal in Medal.all {
      <li class={medal.name} class.earned={play.medal == medal}>
        <Icon name={icons.trophy}/>
        <div>
          <strong>
            if play.medal == medal { "{medal.title}!" } else { {medal.title} }
          </strong>
          <small>"Save {medal.minutes_needed(gold_minutes)} min"</small>
        </div>
      </li>
    }
  </ul>
}
