// The spider's one spool. Silk is counted in whole lengths, so there's no way to spend part of one.

// No cast can be longer than the clearing is wide.
pub const longest_cast = 24

// It takes this many strands of old silk to make one new length.
pub const strands_per_reworked_length = 4

pub type Lengths = Int where 1 <= it <= longest_cast

pub type Spool {
  pub readonly capacity: Size,
  pub readonly left: Size,
  pub readonly spent: Size = 0,
  pub readonly gained_overnight: Size = 0,
  pub readonly gained_by_jobs: Size = 0,
  // The strands that her jobs have removed from the web. The other fields count lengths.
  pub readonly removed: Size = 0,
}
  claim @left <= @capacity
  // Every length that was ever on the spool is either still there or was spent.
  claim @left + @spent == @capacity + @gained_overnight + @gained_by_jobs
  claim 4 * @gained_by_jobs <= @removed
  claim every method { @capacity == old @capacity }

pub fn Spool.new(capacity: Size) -> Spool {
  claim result.left == capacity and result.capacity == capacity and result.spent == 0
  claim result.removed == 0

  Spool { capacity, left: capacity }
}

// Returns false, and takes nothing, if there isn't enough.
pub fn Spool.pay_out(edit self, lengths: Lengths) -> Bool {
  claim result == (lengths <= old @left)
  claim if result {
    @left == old @left - lengths and @spent == old @spent + lengths
  }

  claim if not result { identical(self, old self) }

  if lengths > @left { return false }
  @left -= lengths
  @spent += lengths
  true
}

// How many of `lengths` would fit on the spool.
pub fn Spool.room_for(self, lengths: Size) -> Size { min(lengths, @capacity - @left) }

pub fn Spool.wind_on(edit self, lengths: Size) {
  claim @left == min(old @left + lengths, old @capacity) and @spent == old @spent

  fitting = @room_for(lengths)
  @left += fitting
  @gained_overnight += fitting
}

// The strands that count toward the next length.
pub fn Spool.odd_strands(self) -> Size { @removed % strands_per_reworked_length }

// The lengths that `strands` more would make, whether or not they'd fit.
pub fn Spool.made_from(self, strands: Size) -> Size {
  (@odd_strands() + strands) / strands_per_reworked_length
}

// The lengths that `strands` more would put on the spool.
pub fn Spool.gain_from(self, strands: Size) -> Size {
  claim result == min((@removed + strands) / 4 - @removed / 4, @capacity - @left)

  @room_for(@made_from(strands))
}

pub fn Spool.reel_in(edit self, strands: Size) {
  claim @left == old @left + (old self).gain_from(strands) and @removed == old @removed + strands
  claim @spent == old @spent and @gained_overnight == old @gained_overnight

  gain = @gain_from(strands)
  @left += gain
  @gained_by_jobs += gain
  @removed += strands
}

// Whether this spool could have paid for all that `later` has spent.
pub fn Spool.covers(self, later: Spool) -> Bool { later.spent <= @spent + @left }

// Takes back what has been reeled in since `earlier`. What has been spent since stays spent.
pub fn Spool.go_back_to(edit self, earlier: Spool) {
  proved require earlier.covers(self) and earlier.spent <= @spent and earlier.capacity == @capacity
  claim @spent == old @spent and @left == earlier.left - (@spent - earlier.spent)
  claim @removed == earlier.removed and @gained_overnight == earlier.gained_overnight

  self = Spool { ..earlier, left: earlier.left - (@spent - earlier.spent), spent: @spent }
}
