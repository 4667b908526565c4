// The arithmetic of one move, in which an arbor goes from one point of a cue to the next at a
// steady speed. Each figure is rounded up, so that a move never looks safer than it is.

// No stage comes near these bounds, which are there to keep the arithmetic exact.
pub type Millimetres = Int where 0 <= it <= 1_000_000_000
pub type Milliseconds = Int where 0 <= it <= 1_000_000_000
pub type BrakingRate = Int where 1 <= it <= 1_000_000_000  // In mm/s².

// Two positions may be on either side of 0.
pub type Distance = Int where 0 <= it <= 2_000_000_000

pub data Move { distance: Distance, duration: Milliseconds } where duration > 0

// Whether the move's exact speed is `limit` mm/s or less.
pub spec fn is_no_faster(distance: Int, duration: Int, limit: Int) -> Bool {
  distance * 1000 <= limit * duration
}

// Whether the exact stopping distance, v² / 2a, is `room` mm or less. Both sides are multiplied
// out, so that nothing is rounded.
pub spec fn stops_within(distance: Int, duration: Int, rate: Int, room: Int) -> Bool {
  (distance * 1000) * (distance * 1000) <= room * (2 * rate * duration * duration)
}

// Returns the speed in mm/s, rounded up.
pub fn Move.speed(self) -> Int {
  claim every limit: Int {
    (result <= limit) == is_no_faster(@distance, @duration, limit)
  }

  (@distance * 1000).ceil_div(@duration)
}

// Returns the millimetres that it takes to stop from this move's speed, rounded up. It doesn't
// start from `speed`, whose rounding would refuse some descents that just fit.
pub fn Move.stopping_distance(self, rate: BrakingRate) -> i128 {
  claim every room: Int {
    (result <= room) == stops_within(@distance, @duration, rate, room)
  }

  scaled = i128(@distance) * 1000
  divisor = 2 * i128(rate) * @duration * @duration
  (scaled * scaled + divisor - 1) / divisor
}

pub proof fn more_room_is_enough(distance: Int, duration: Int, rate: Int, room: Int, more: Int) {
  require rate > 0, duration > 0, room <= more, stops_within(distance, duration, rate, room)
  claim stops_within(distance, duration, rate, more)
}
