import site
import widgets/toasts
import widgets/tooltips
import ./brushing
import ./counts { Counts }
import ./histogram { Histogram }
import ./inspector { Inspector }
import ./map { FateMap }
import ./masthead { Masthead }
import ./model/measure { Measure }
import ./results { Results }

// The built page works from any folder.
const config = site.Config { base: "./" }

view Page() {
  <div class="page dark" on.keydown.escape={brushing.cancel()}>
    <Masthead/>
    <main>
      <div class="summary"><Counts/></div>
      <div class="charts">
        <FateMap/>
        <section class="panel histograms" aria-label="Histograms">
          for measure in Measure.all { <Histogram measure={measure}/> }
        </section>
      </div>
      <div class="side"><Inspector/></div>
      <div class="paths"><Results/></div>
    </main>
    <toasts.ToastList/>
    <tooltips.Tooltips/>
  </div>
}
