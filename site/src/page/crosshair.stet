// The keyboard's pointer. The arrows move it over the dish, and Space or Enter is its button.
import shading { Vec2, vec2 }
import extra/gestures { Motion }
import ../lab/plane
import ./hand

// Where the keys left it. While a mouse is over the dish, they go on from there instead.
var place = Vec2.zero()
var is_held = false

// In cell widths, when the whole dish shows. Zoomed in, steps are fine enough to reach any cell.
const stride: F32 = 5

// It can go just past the rim, so that a wall can be sealed against the glass.
const farthest = plane.dish_radius + stride

table heading_of(key: Str) -> Vec2? {
  "ArrowLeft"  => vec2(-1, 0)
  "ArrowRight" => vec2(1, 0)
  "ArrowUp"    => vec2(0, -1)
  "ArrowDown"  => vec2(0, 1)
  else         => none
}

fn is_button(key: Str) -> Bool { key is " " | "Enter" }

pub fn press(event: KeyEvent) {
  if event.ctrl or event.alt or event.meta { return }
  from = hand.hover else @place
  if heading_of(event.key) is some(heading) {
    to = (from + heading * (stride / F32(hand.frame.zoom.scale))).map(
      along => along.clamp(-farthest, farthest)
    )
    if @is_held { hand.drag(from, to) }
    move_to(to)
  } else if is_button(event.key) {
    // If it isn't showing, this only shows it, so that nothing is built where nobody aimed.
    if hand.hover is not none and not event.repeat { @is_held = true }
    move_to(from)
  } else {
    motion = gestures.key(event, hand.frame.width, hand.frame.height) else return
    move_to(from)
    (x, y) = hand.frame.pixel_of(from)
    hand.steer(Motion { ..motion, x, y })
  }

  event.prevent_default()
}

fn move_to(point: Vec2) {
  @place = point
  hand.aim(point)
}

pub fn lift(event: KeyEvent) {
  if not (@is_held and is_button(event.key)) { return }
  @is_held = false
  if hand.is_dragging() { hand.end_drag(@place) } else { hand.tap(@place) }
}

// A key that's let go after the focus has left is never heard.
pub fn leave() {
  if @is_held { hand.cancel_drag() }
  @is_held = false
  hand.leave()
}

// These only show while the dish has the keyboard's focus.
pub view Crosshair() {
  if hand.hover is some(point) {
    (x, y) = hand.frame.pixel_of(point)
    <div class="crosshair" style.left="{x}px" style.top="{y}px"></div>
  }
  <p id="dish-keys">"The arrows aim. Press Space to tap, or hold it to drag. + and − zoom."</p>
}
