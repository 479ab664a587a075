// Everything beside the outline: the verdict, and a tab for each part of the job.
import widgets/tabs
import ../navigation { Tab }
import ../playhead
import ./compare { Compare }
import ./field_grid { FieldGrid }
import ./verdict { Verdict }
import ./year_chart { YearChart }
import ./year_panel { YearPanel }
import ./yield_grid { YieldGrid }

pub view Workspace() {
  <main>
    <Verdict/>
    <tabs.Tabs
      id="parts"
      aria-label="Parts"
      items={Tab.all}
      selected={navigation.tab}
      on.select={navigation.show(value)}
    >
      view label(tab) { {tab.label} }
    </tabs.Tabs>
    <tabs.Panel id="parts" class="part">
      match navigation.tab {
        :replay => {
          <YearChart/>
          if playhead.year is some(year) { <YearPanel year={year}/> }
        }
        :compare => <Compare/>
        :fields => <FieldGrid/>
        :yields => <YieldGrid/>
      }
    </tabs.Panel>
  </main>
}
