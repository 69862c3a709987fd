import site
import widgets/toasts
import widgets/tooltips
import ./analysis
import ./assumptions { Assumptions }
import ./classics { Classics }
import ./diagram { Diagram }
import ./grid { Grid }
import ./rates { Rates }
import ./scoreboard { Scoreboard }
import ./sharing { CopyLink }
import ./verdict { Verdict }
import ./what_if { WhatIf }

const config = site.Config { base: "./" }

view Page() {
  <div>
    <header class="arena dark">
      <div class="masthead">
        <hgroup>
          <h1>"Foul " <em>"or"</em> " Defend"</h1>
          <p>"The last minute of a basketball game, solved backward from the buzzer."</p>
        </hgroup>
        <CopyLink/>
      </div>
      <Scoreboard/>
      <Verdict/>
      <Classics/>
    </header>
    <main class="workbench">
      <Grid/>
      <Rates/>

      // A new situation starts the walk down the tree afresh.
      <Diagram key={analysis.situation}/>
      <WhatIf/>
      <Assumptions/>
    </main>
    <toasts.ToastList/>
    <tooltips.Tooltips/>
  </div>
}
