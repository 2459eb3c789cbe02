import ./counts { Counts }
import ./map { FateMap }

view Page() {
  <div class="page dark">
    <header class="masthead">
      <hgroup>
        <h1>"Atlas of Black Hole Orbits"</h1>
        <p>"Each cell is a particle thrown near a nonrotating black hole."</p>
      </hgroup>
    </header>
    <main>
      <div class="browser">
        <Counts/>
        <div class="charts"><FateMap/></div>
      </div>
    </main>
  </div>
}
