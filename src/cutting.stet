// Cuts the pattern's width or its height into pieces that overlap. Lengths are whole millimeters.

pub data Cutting { extent: Int, piece: Int, overlap: Int } where 0 <= overlap < piece

pub fn Cutting.count(self) -> Int {
  // The pieces reach the end, and wouldn't without the last.
  claim result >= 1 and @start(result - 1) + @piece >= @extent
  claim if result > 1 { @start(result - 2) + @piece < @extent }

  max(1, (@extent - @overlap).ceil_div(@piece - @overlap))
}

pub fn Cutting.start(self, index: Int) -> Int {
  claim @holds(index, result, result + @piece)

  index * (@piece - @overlap)
}

pub spec fn Cutting.holds(self, index: Int, low: Int, high: Int) -> Bool {
  start = index * (@piece - @overlap)
  start <= low and high <= start + @piece
}

// Whatever is no longer than the overlap is whole on some piece.
pub proof fn nothing_is_lost(cutting: Cutting, low: Int, high: Int) {
  require 0 <= low <= high <= cutting.extent, high - low <= cutting.overlap
  claim any index in 0..cutting.count() { cutting.holds(index, low, high) }

  spec last_begun = min(low / (cutting.piece - cutting.overlap), cutting.count() - 1)
  prove cutting.holds(last_begun, low, high)
}

expect Cutting { extent: 3, piece: 100, overlap: 10 }.count() == 1
expect Cutting { extent: 190, piece: 100, overlap: 10 }.count() == 2
expect Cutting { extent: 191, piece: 100, overlap: 10 }.count() == 3
