// The camera, and the panels that cover the map.
part of session

// The map can't hold still in a window that changes, so that ends a stroke.
pub fn Session.resize(edit self, width: F64, height: F64) {
  if @camera.resize(width, height) { @end_stroke() }
}

pub fn Session.fit_between(edit self, top: F64, bottom: F64) {
  if @stroke is none { @camera.fit_between(top, bottom) }
}

pub fn Session.place_panels(edit self, take panels: List<Rect>) { @panels = panels }

fn Session.is_over_panel(self) -> Bool {
  at = @pointer else return false
  @panels.any(box => box.x <= at.x < box.x + box.width and box.y <= at.y < box.y + box.height)
}

fn Session.move_map(edit self, motion: Motion) {
  if @stroke is none { @camera.move(motion) }
}

fn Session.steer_camera(edit self, seconds: F64, settings: Settings) {
  if settings.follows and @game.crew.pack() is some(place) {
    @camera.chase(place, seconds)
  } else {
    @camera.pull_back(seconds)
  }
}
