// The panel beside the map. It has the lists, or else whatever is selected.
import icons { Icon }
import widgets/tabs
import ../desk
import ../focus { Tab }
import ./calls
import ./checks
import ./curb_panel { CurbPanel }
import ./curb_table { CurbTable }
import ./return_list
import ./stretch_panel { StretchPanel }

pub view Panel() {
  live is_inspecting = focus.curb is not none or focus.stretch is not none

  <aside id="review" class="panel" aria-label="Review" tabindex="-1">
    // The open tab isn't selected again when it's pressed, but it should still bring its list back.
    <tabs.Tabs
      id="lists"
      aria-label="Lists"
      items={Tab.all}
      selected={focus.tab}
      on.select={focus.open_tab(value)}
      on.pointerup={focus.clear()}
    >
      view label(tab) { "{tab.label} " <span class="count">"{count_in(tab)}"</span> }
    </tabs.Tabs>

    // The list is only hidden, so that it keeps its order and its filters. Each list starts at
    // its top, however far the last was scrolled.
    <tabs.Panel id="lists" key={focus.tab} class="panel-body" hidden={@is_inspecting}>
      match focus.tab {
        :calls => <calls.Calls key={desk.day_number}/>
        :checks => <checks.Checks/>
        :return_trip => <return_list.ReturnList/>
        :curbs => <CurbTable/>
      }
    </tabs.Panel>
    if @is_inspecting {
      <div class="panel-body inspector" key={focus.selection}>
        <button class="ghost small back" autofocus on.click={focus.go_back()}>
          <Icon name={icons.arrow_left}/>"Back"
        </button>
        if focus.curb is some(curb) { <CurbPanel curb={curb}/> }
        if focus.stretch is some(stretch) { <StretchPanel stretch={stretch}/> }
      </div>
    }
  </aside>
}

fn count_in(tab: Tab) -> Int {
  match tab {
    :calls => desk.open_calls
    :checks => checks.count
    :return_trip => return_list.count
    :curbs => desk.review.verdicts.size
  }
}
