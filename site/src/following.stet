// The driver whose route is picked out on the map.

pub var driver: Size? = none

pub fn toggle(picked: Size) {
  @driver = if @driver == picked { none } else { picked }
}

pub fn stop() { @driver = none }
