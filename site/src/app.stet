import ./views/easel { Easel }
import ./views/odd_cells { OddCells }

view Page() {
  <main class="workshop dark">
    <header>
      <hgroup>
        <h1>"Where the Combs Meet"</h1>
        <p>"Bees start a comb in several places. Where the patches join, hexagons won't do."</p>
      </hgroup>
    </header>
    <div class="stage">
      <div class="picture-space"><Easel/></div>
    </div>
    <div class="panel finishing">
      <OddCells/>
    </div>
  </main>
}
