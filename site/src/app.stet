view Page() {
  <main class="flow"><h1>"Atlas of Black Hole Orbits"</h1></main>
}
