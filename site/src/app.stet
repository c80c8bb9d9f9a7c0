import site
import ./sounds_screen { SoundsScreen }

const config = site.Config { base: "./" }

view Page() {
  <div class="page">
    <header class="masthead">
      <h1>
        "Sentences "
        <span class="team">"Sh"</span>
        "e Can S"
        <span class="team">"ou"</span>
        "nd "
        <span class="team">"Ou"</span>
        "t"
      </h1>
    </header>
    <main><SoundsScreen/></main>
  </div>
}
