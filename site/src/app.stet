// Drift at the Frontier: yeast spreads across a dish, by luck and by advantage.
import ./page/stage { Stage }

view Page() {
  <main class="lab dark"><Stage/></main>
}
