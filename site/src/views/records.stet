// The tabs under the console, which look back over the run.
import widgets/tabs
import ./allocation_table { AllocationTable }
import ./debrief { Hindsight }
import ./test_table { TestTable }
import ./well_history { WellHistory }

pub table Tab | label: Str {
  allocation  | "Who made what"
  history     | "Well history"
  tests       | "Tests"
  hindsight   | "Hindsight"
}

var selected = Tab.allocation

pub fn show(tab: Tab) {
  @selected = tab
  Window.scroll_into_view("records")
}

pub view Records() {
  <section class="records panel" id="records" aria-label="Records">
    <tabs.Tabs
      id="record-tabs"
      aria-label="Records"
      items={Tab.all}
      selected={@selected}
      on.select={@selected = value}
    >
      view label(tab) { {tab.label} }
    </tabs.Tabs>
    <tabs.Panel id="record-tabs">
      match @selected {
        :allocation => <AllocationTable/>
        :history => <WellHistory/>
        :tests => <TestTable/>
        :hindsight => <Hindsight/>
      }
    </tabs.Panel>
  </section>
}
