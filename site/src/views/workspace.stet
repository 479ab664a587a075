// Everything beside the outline: the verdict, and a tab for each part of the job.
import icons { Icon }
import widgets/tabs
import ../files
import ../navigation { Tab }
import ../playhead
import ../store
import ./compare { Compare }
import ./field_grid { FieldGrid }
import ./verdict { Verdict }
import ./year_chart { YearChart }
import ./year_panel { YearPanel }
import ./years_left_out { YearsLeftOut }
import ./yield_grid { YieldGrid }

pub view Workspace() {
  <main>
    if store.is_save_unreadable { <UnreadableSave/> }
    if store.current.fields().is_empty() { <NoFields/> } else { <Parts/> }
  </main>
}

view Parts() {
  <tabs.Tabs
    id="parts"
    aria-label="Parts"
    items={Tab.all}
    selected={navigation.tab}
    on.select={navigation.show(value)}
  >
    view label(tab) { {tab.label} }
  </tabs.Tabs>
  <tabs.Panel id="parts" class="part">
    match navigation.tab {
      :replay | :compare if store.replayed_years.is_empty() => <NoYields/>
      :replay => {
        <Verdict/>
        <YearsLeftOut/>
        <YearChart/>
        if playhead.year is some(year) { <YearPanel year={year}/> }
      }
      :compare => {
        <Verdict/>
        <YearsLeftOut/>
        <Compare/>
      }
      :fields | :yields => {
        if navigation.tab is :fields { <FieldGrid/> } else { <YieldGrid/> }

        // These go last here, so that the cells don't move as they change.
        <YearsLeftOut/>
        if not store.replayed_years.is_empty() { <Verdict/> }
      }
    }
  </tabs.Panel>
}

view UnreadableSave() {
  <div class="alert warning row">
    "The farm that was saved in this browser can’t be read, so this is the example. Before you change anything, download what was saved, in case it can be mended."
    <button class="small" on.click={files.save_unreadable_text()}>"Download what was saved"</button>
  </div>
}

view NoFields() {
  <section class="panel empty">
    <Icon name={icons.sprout}/>
    <h2>"{store.current.name()} has no fields yet"</h2>
    <p>
      "Add them one at a time, or open a CSV file with a row for each field. Its columns are Field, Crop, Location, Acres, Guarantee, Price, Premium and an optional Land, and then one of yields for each year."
    </p>
    <div class="row">
      <button class="primary" on.click={navigation.open(:add_field)}>"Add the first field"</button>
      <button on.click={files.save_sheet()}>"Download a blank CSV"</button>
    </div>
  </section>
}

view NoYields() {
  <section class="panel empty">
    <Icon name={icons.tractor}/>
    <h2>"There are no harvests to replay"</h2>
    <YearsLeftOut/>
    <button class="primary" on.click={navigation.show(:yields)}>"Enter past yields"</button>
  </section>
}
