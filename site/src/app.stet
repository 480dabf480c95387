// Drift at the Frontier: yeast spreads across a dish, by luck and by advantage.
import site
import widgets/toasts
import widgets/tooltips
import ./lab/culture { Culture }
import ./page/incubator { Controls }
import ./page/keys
import ./page/lessons { Lessons }
import ./page/microscope { Microscope }
import ./page/pipette { Mutations, Pipette }
import ./page/report { Report, TrialButtons }
import ./page/results { EarlierRuns, Figures, Shares }
import ./page/stage { Stage }
import ./page/toolbox { Toolbox }
import ./page/tour
import ./page/tracer { Kinship }
import ./page/viewer { Banner }
import ./rules/dish { Dish }

const config = site.Config { wasm: ["site/src/page/grower"] }

// Whatever a handler does, a cell can only come from the lottery or from the pipette.
claim never uses Dish.bud except [Culture.tick]
claim never uses Dish.add_founder except [Culture.inoculate, Culture.streak]

view Page() {
  <main
    class="lab dark"
    on.pointerdown={tour.end()}
    on.wheel={tour.end()}
    on.keydown={
      tour.end()
      keys.press(event)
    }
  >
    <div class="panel setup">
      <hgroup>
        <h1>"Drift at the Frontier"</h1>
        <p>"Only cells at the edge can divide."</p>
      </hgroup>
      <Lessons/>
      <Toolbox/>
      <Pipette/>
      <Mutations/>
    </div>
    <Banner/>
    <Stage/>
    <div class="panel results">
      <Controls/>
      <TrialButtons/>
      <Figures/>
      <Shares/>
      <EarlierRuns/>
      <Kinship/>
      <Microscope/>
    </div>
    <Report/>
    <toasts.ToastList/>
    <tooltips.Tooltips/>
  </main>
}
