// The row of tools.
import icons { Icon }
import ../lab/tools { Tool }
import ./hand
import ./keys

table icon_of(tool: Tool) -> icons.Drawing {
  :trace => icons.git_fork
  :yeast => icons.pipette
  :wall  => icons.brick_wall
  :gate  => icons.door_open
  :food  => icons.candy
  :wipe  => icons.eraser
}

pub view Toolbox() {
  <section class="toolbox">
    <h2>"Tools"</h2>
    <div role="group" aria-label="Tools">
      for tool in Tool.all {
        <button
          aria-pressed={tool == hand.tool}
          data-tip={tool.label}
          data-tip-keys={keys.key_for(tool)}
          on.click={hand.pick_up(tool)}
        >
          <Icon name={icon_of(tool)}/>
          {tool.label}
        </button>
      }
    </div>
    <p class="muted hint">{hand.tool.hint}</p>
  </section>
}
