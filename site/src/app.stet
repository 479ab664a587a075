import icons { Icon }
import site
import widgets/toasts
import widgets/tooltips
import ./playhead
import ./views/outline_panel { OutlinePanel }
import ./views/verdict { Verdict }
import ./views/year_chart { YearChart }
import ./views/year_panel { YearPanel }

const config = site.Config { base: "./" }

view Page() {
  <div class="page">
    <header class="masthead">
      <hgroup>
        <h1><Icon name={icons.wheat}/>"Fields Insured Together"</h1>
        <p>"See when good land cancels a claim on bad land."</p>
      </hgroup>
    </header>
    <OutlinePanel/>
    <main>
      <Verdict/>
      <YearChart/>
      if playhead.year is some(year) { <YearPanel year={year}/> }
    </main>
    <toasts.ToastList/>
    <tooltips.Tooltips/>
  </div>
}
