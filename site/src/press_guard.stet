// Keeps a second click or tap on a button from landing on whatever has taken the button's place.

// Where a button was, in pixels from the window's top left corner. It's a place in the window, and
// not a control, since a new prompt can scroll any key under the finger.
pub data Spot { left: F64, top: F64, width: F64, height: F64 }

// Returns none if the button was pressed by a key.
pub fn spot_of(click: PointerEvent) -> Spot? {
  if click.click_count == 0 { return none }
  Spot {
    left: click.client_x - click.x,
    top: click.client_y - click.y,
    width: click.width,
    height: click.height,
  }
}

// Takes every press on the spot for a second, and leaves the focus where it is.
pub view PressGuard(edit spot: Spot?) {
  task lift {
    restart on @spot

    await sleep(1s)
    @spot = none
  }

  if @spot is some(it) {
    <div
      class="press-guard"
      style.left="{it.left}px"
      style.top="{it.top}px"
      style.width="{it.width}px"
      style.height="{it.height}px"
      on.mousedown.prevent={}
      on.touchstart.prevent={}
    ></div>
  }
}
