// The panel beside the map. It has the lists, or else whatever is selected.
import icons { Icon }
import ../focus
import ./calls
import ./curb_panel { CurbPanel }

pub view Panel() {
  <aside class="panel" aria-label="Review">
    <div class="panel-body" hidden={focus.curb is not none}><calls.Calls/></div>
    if focus.curb is some(curb) {
      <div class="panel-body inspector" key={curb}>
        <button class="ghost small back" autofocus on.click={focus.clear()}>
          <Icon name={icons.arrow_left}/>"Back"
        </button>
        <CurbPanel curb={curb}/>
      </div>
    }
  </aside>
}
