// Drift at the Frontier: yeast spreads across a dish, by luck and by advantage.
import ./page/lessons { Lessons }
import ./page/results { Figures, Shares }
import ./page/stage { Stage }
import ./page/toolbox { Toolbox }
import ./page/tracer { Kinship }

view Page() {
  <main class="lab dark">
    <div class="panel setup">
      <hgroup>
        <h1>"Drift at the Frontier"</h1>
        <p>"Only cells at the edge can divide."</p>
      </hgroup>
      <Lessons/>
      <Toolbox/>
    </div>
    <Stage/>
    <div class="panel results">
      <Figures/>
      <Shares/>
      <Kinship/>
    </div>
  </main>
}
