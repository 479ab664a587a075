import icons { Icon }
import site
import widgets/toasts
import widgets/tooltips
import ./views/outline_panel { OutlinePanel }
import ./views/workspace { Workspace }

const config = site.Config { base: "./" }

view Page() {
  <div class="page">
    <header class="masthead">
      <hgroup>
        <h1><Icon name={icons.wheat}/>"Fields Insured Together"</h1>
        <p>"See when good land cancels a claim on bad land."</p>
      </hgroup>
    </header>
    <OutlinePanel/>
    <Workspace/>
    <toasts.ToastList/>
    <tooltips.Tooltips/>
  </div>
}
