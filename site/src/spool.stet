// The spider's one spool. Silk is counted in whole lengths, so there's no way to spend part of one.

// No cast can be longer than the clearing is wide.
pub const longest_cast = 24

pub type Lengths = Int where 1 <= it <= longest_cast

pub type Spool {
  pub readonly capacity: Size,
  pub readonly left: Size,
  pub readonly spent: Size = 0,
  pub readonly regained: Size = 0,
}
  claim @left <= @capacity
  // Every length that was ever on the spool is either still there or was spent.
  claim @left + @spent == @capacity + @regained
  claim every method { @capacity == old @capacity }

pub fn Spool.new(capacity: Size) -> Spool {
  claim result.left == capacity and result.capacity == capacity and result.spent == 0

  Spool { capacity, left: capacity }
}

// Returns false, and takes nothing, if there isn't enough.
pub fn Spool.pay_out(edit self, lengths: Lengths) -> Bool {
  claim result == (lengths <= old @left)
  claim if result {
    @left == old @left - lengths and @spent == old @spent + lengths
  }

  claim if not result { identical(self, old self) }

  if lengths > @left { return false }
  @left -= lengths
  @spent += lengths
  true
}

// How many of `lengths` would fit on the spool.
pub fn Spool.room_for(self, lengths: Size) -> Size { min(lengths, @capacity - @left) }

pub fn Spool.wind_on(edit self, lengths: Size) {
  claim @left == min(old @left + lengths, old @capacity) and @spent == old @spent

  fitting = @room_for(lengths)
  @left += fitting
  @regained += fitting
}
