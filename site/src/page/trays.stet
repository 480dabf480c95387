// A tray of small pictures, which fills as the trial's dishes are finished.
import browser
import ../lab/scores { tray_size }
import ../lab/trial { Outcome, Tray, Trial, Turn }
import ../picture/miniature
import ./viewer
import ./words

pub view Pictures(shown: Trial, tray: Tray) {
  <section class="tray of-{tray.name}">
    <hgroup>
      <h3>{tray.label}</h3>
      <p>{words.pace_of(shown, tray)}</p>
    </hgroup>
    <ol>
      for place in 0..tray_size {
        turn = trial.turn_of(tray, place)
        if shown.outcomes.get(turn) is some(outcome) {
          <li><DishButton turn={turn} outcome={outcome} on.choose={viewer.open(shown, turn)}/></li>
        } else {
          <li class="to-come" aria-hidden="true"></li>
        }
      }
    </ol>
  </section>
}

view DishButton(turn: Turn, outcome: Frozen<Outcome>, on.choose) {
  <button
    id="picture-{turn}"
    class="plain"
    aria-label={words.label_of(turn, outcome.counted)}
    aria-current={viewer.chosen == turn}
    data-tip={words.shares(outcome.counted)}
    on.click={on.choose()}
  >
    <canvas
      width={miniature.side}
      height={miniature.side}
      aria-hidden="true"
      on.mount={paint(element, outcome.picture)}
    ></canvas>
    if not outcome.counted.has_edge() { <b>"Walled in"</b> }
    <small>"{trial.number_of(turn)}"</small>
  </button>
}

fn paint(canvas: HTMLCanvasElement, pixels: [u8]) {
  // This keeps the picture off the GPU, which the browser may take away.
  pen = canvas.get_context("2d", will_read_frequently: true) else return
  pen.put_image_data(ImageData(Uint8ClampedArray(pixels), miniature.side), 0, 0)
}
