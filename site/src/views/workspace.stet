// Everything beside the outline: the verdict, and a tab for each part of the job.
import widgets/tabs
import ../playhead
import ./compare { Compare }
import ./verdict { Verdict }
import ./year_chart { YearChart }
import ./year_panel { YearPanel }

table Tab | label: Str {
  replay  | "Replay"
  compare | "Compare"
}

var tab = Tab.replay

pub view Workspace() {
  <main>
    <Verdict/>
    <tabs.Tabs
      id="parts"
      aria-label="Parts"
      items={Tab.all}
      selected={@tab}
      on.select={@tab = value}
    >
      view label(tab) { {tab.label} }
    </tabs.Tabs>
    <tabs.Panel id="parts" class="part">
      match @tab {
        :replay => {
          <YearChart/>
          if playhead.year is some(year) { <YearPanel year={year}/> }
        }
        :compare => <Compare/>
      }
    </tabs.Panel>
  </main>
}
