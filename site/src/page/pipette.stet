// The mix that the next drop is made of, how yeast mutates, and the panel that sets both.
import ../lab/experiments { Experiment }
import ../lab/mutagen { Frequency, Mutagen }
import ../picture/palette
import ../rules/mix { Mix }
import ./work

pub var contents = Mix.even()
pub var mutating = Mutagen {}

pub data Setting { contents: Mix, mutating: Mutagen }

pub fn Setting.of(experiment: Experiment) -> Setting {
  Setting { contents: experiment.mix(), mutating: experiment.mutagen() }
}

pub live setting = Setting { contents: @contents, mutating: @mutating }

pub fn load(next: Setting) { (@contents, @mutating) = (next.contents, next.mutating) }

fn keep_only(kept: Int) {
  for place, edit portion in @contents.portions {
    portion.parts = if place == kept { mix.most_parts / 2 } else { 0 }
  }
}

pub view Pipette() {
  <section class="pipette">
    <div class="portion"><h2>"Pipette"</h2><small>"Parts"</small><small>"Growth rate"</small></div>
    for place, portion in @contents.portions {
      name = portion.dye.label
      <div
        class="portion"
        class.unused={portion.parts == 0}
        style.color={palette.color_of(portion.dye)}
      >
        <button
          class="plain"
          aria-label="Only {name}"
          data-tip="Use only this color"
          on.click={keep_only(place)}
        >
          {name}
        </button>
        <input
          type="range"
          aria-label="{name} parts"
          min="0"
          max={mix.most_parts}
          value={edit @contents.portions[place].parts}
        />
        <span>"{portion.parts}"</span>
        <input
          type="range"
          aria-label="{name} growth rate"
          min="70"
          max="130"
          value={edit @contents.portions[place].rate}
        />
        <span>"{portion.rate}%"</span>
      </div>
    }
    <button
      class="small"
      data-tip="Go back to hour 0 with this mix, and keep what you built"
      on.click={work.start_over()}
    >
      "Start over with this mix"
    </button>
  </section>
}

pub view Mutations() {
  <section class="mutations">
    <h2>"Mutations"</h2>
    <div class="segmented" role="group" aria-label="Mutations">
      for frequency in Frequency.all {
        <button
          aria-pressed={frequency == @mutating.frequency}
          on.click={@mutating.frequency = frequency}
        >
          {frequency.label}
        </button>
      }
    </div>
    <label>
      <input type="checkbox" role="switch" checked={edit @mutating.changes_rate}/>
      "They can change the growth rate"
    </label>
  </section>
}
