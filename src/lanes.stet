// A model is too large for the cache, so most of a lookup is waiting for memory. To overlap those
// waits, many lookups take turns, each in a *lane*. A lane takes one step, asks for the memory that
// it'll need next, and joins the queue for its next kind of step.

pub const max_lanes = 64

// The numbers of some lanes.
pub type Queue { size: Int where 0 <= it <= max_lanes, lanes: [u8; max_lanes] }

pub fn Queue.new() -> Queue { Queue { size: 0, lanes: [0; max_lanes] } }

pub inline fn Queue.push(edit self, lane: u8) {
  @lanes[@size] = lane
  @size += 1
}

pub inline fn Queue.is_empty(self) -> Bool { @size == 0 }

// Moves the lanes out, to take their turns while others queue up.
pub inline fn Queue.take_all(edit self) -> Queue {
  taken = copy self
  @size = 0
  taken
}

pub inline fn Queue.items(self) -> [u8] { @lanes[..@size] }
