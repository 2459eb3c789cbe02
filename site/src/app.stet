import site
import widgets/toasts
import widgets/tooltips
import ./address { CopyLink }
import ./brushing
import ./counts { Counts }
import ./histogram { Histogram }
import ./inspector { Inspector }
import ./launcher { Launcher }
import ./map { FateMap }
import ./measure { Measure }
import ./results { Results }

// The built page works from any folder.
const config = site.Config { base: "./" }

view Page() {
  <div class="page dark" on.keydown.escape={brushing.cancel()}>
    <header class="masthead">
      <hgroup>
        <h1>"Atlas of Black Hole Orbits"</h1>
        <p>"Each cell is a particle thrown near a nonrotating black hole."</p>
      </hgroup>
      <Launcher/>
      <div class="tools"><CopyLink/></div>
    </header>
    <main>
      <div class="summary"><Counts/></div>
      <div class="charts">
        <FateMap/>
        <section class="panel histograms" aria-label="Histograms">
          for measure in Measure.all { <Histogram measure={measure}/> }
        </section>
      </div>
      <div class="side"><Inspector/></div>
      <div class="paths"><Results/></div>
    </main>
    <toasts.ToastList/>
    <tooltips.Tooltips/>
  </div>
}
