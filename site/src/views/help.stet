// Explains the statuses, the marks on the map and the keys.
import widgets/dialog
import ../rules/lifts { lift_seconds }
import ../rules/shift { longest_silence }
import ../rules/verdicts { Status }
import ./answers
import ./parts { StatusBadge }

fn meaning(status: Status) -> Text {
  match status {
    :collected => "At least two in three of its bins were lifted, with the curb on the truck’s right. A lift counts only if the reading just before or just after it shows the truck standing, at 0 km/h."
    :passed => "The truck went along it, but lifted too few bins or none."
    :missed => "The truck never came, or only went the other way."
    :unknown => "The readings stop for over {longest_silence} seconds, and there was time for the truck to be there."
  }
}

// `children` is the list of keys.
pub view Help(children: view(), on.close) {
  <dialog.Dialog class="help" aria-label="How it works" on.close={on.close()}>
    // Otherwise the focus would go to Close, and scroll the top out of view.
    <h2 tabindex="-1" autofocus>"How it works"</h2>
    <p>
      "The truck logs a wobbly position every five seconds, and the time of each bin that it lifts. "
      "The page finds the connected path that best fits those readings, and then judges each side of each block."
    </p>
    <dl class="meanings">
      for status in Status.all {
        <dt><StatusBadge status={status}/></dt>
        <dd>{meaning(status)}</dd>
      }
    </dl>
    <p>
      "Your own finding can settle a curb that’s in doubt. Passed and missed curbs go on the return trip, and so does any bin that you promise, which is a blue dot there. "
      "On the map, a green dot is a lift, and × is a jolt: one that was logged with the truck moving, or under {lift_seconds} seconds after another."
    </p>
    <p>
      "A call is answered for its own home, by tying each of a curb’s lifts to a different bin. {answers.caveat}"
    </p>
    <p>
      "If a resident rings back, “Emptied after all” closes their call. It marks their curb as collected only if that’s Unknown, and one Undo takes back both. "
      "A passed or missed curb stays on the return list, and you’re told why. The button never changes a finding that you’ve made."
    </p>
    children()
    <p class="muted">
      "Wrenfield, its people and its days are made up. Your notes stay in this browser."
    </p>
    <button class="primary" on.click={on.close()}>"Close"</button>
  </dialog.Dialog>
}
