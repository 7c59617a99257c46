// The key to the map, and the rules of the game.
import icons { Icon }
import widgets/dialog
import ./cone_line { max_cones }

pub view Key() {
  <section class="panel" aria-label="Key">
    <h2>"Streets"</h2>
    <ul class="key">
      <li class="lane"><b>"Lanes"</b>" take 1 min more for each car."</li>
      <li class="avenue"><b>"Avenues"</b>" are slow, but never jam."</li>
      <li class="shortcut"><b>"Shortcuts"</b>" are quick, and never jam."</li>
    </ul>
  </section>
}

pub view Help() {
  var is_open = false

  <button
    class="ghost icon"
    aria-label="How to play"
    data-tip="How to play"
    on.click={@is_open = true}
  >
    <Icon name={icons.circle_question_mark}/>
  </button>
  if @is_open {
    <dialog.Dialog aria-label="Rules of the league" on.close={@is_open = false}>
      <Rules/>
      <button class="primary" on.click={@is_open = false}>"Play on"</button>
    </dialog.Dialog>
  }
}

view Rules() {
  <div class="rules" tabindex="-1" autofocus>
    <h2>"Rules of the league"</h2>
    <ol>
      <li>
        "Drag one unbroken line, of up to {max_cones} cones. It closes each street whose center "
        "line it crosses."
      </li>
      <li>"A line that leaves anyone with no way home is refused."</li>
      <li>
        "Drivers who meet the cones find a way round. Then anyone who can get home strictly "
        "sooner switches route, one at a time."
      </li>
      <li>
        "When nobody wants to switch, you score the minutes saved by all the drivers together. "
        "Gold is the best line that we know of."
      </li>
    </ol>
    <p>
      "A street's sign gives the time that it takes, and how many cars have it on their route. A "
      "driver who joins a lane adds a minute to it, so a route that looks quicker may not be."
    </p>
    <p>
      "The last cone of a finished line wears a ring. Drag from inside it to carry the line on, or "
      "from anywhere else to start a new one. Escape takes back just the new cones."
    </p>
    <p>
      "With a keyboard, Tab to the map. The arrows move a cursor, and Enter starts and finishes a "
      "line. Inside the ring, Enter carries the line on."
    </p>
    <h3>"Building your own town"</h3>
    <p>
      "In My town, press Build, and choose a tool above the map. With a keyboard, Enter uses the tool "
      "at the cursor, and Space picks up a junction and puts it down. Once a line saves time there, "
      "you can challenge a friend to beat it."
    </p>
    <h3>"How can closing a street help?"</h3>
    <p>
      "Drivers count their own minutes, and not the one that they add for everyone else in a lane. "
      "In Little Braess, all 16 take the shortcut and need 35 minutes. Anyone who left it alone "
      "would need 36, so nobody does. "
      "Close it, and they split up and all get home in 28. That's Braess's paradox."
    </p>
  </div>
}
