// Counts readings by their gravity, so that finding a median takes no longer for many than for few.
import ./units { Density, Gravity }

// Each histogram counts the same readings, to two more decimals than the one before it.
pub type Tally {
  coarse: Histogram,
  medium: Histogram,
  fine: Histogram,
  pub readonly counted: ProofOnly<List<Gravity>> = proof_only([]),
}
  claim @coarse.width == 10_000 and is_histogram_of(@coarse, @counted)
  claim @medium.width == 100 and is_histogram_of(@medium, @counted)
  claim @fine.width == 1 and is_histogram_of(@fine, @counted)

pub fn Tally.new() -> Tally {
  claim result.counted.size == 0
  claim never panics

  Tally { coarse: Histogram.new(10_000), medium: Histogram.new(100), fine: Histogram.new(1) }
}

pub fn Tally.add(edit self, gravity: Gravity) {
  proved require @counted.size < Size.max_items()
  claim @counted == old @counted + [gravity]
  claim never panics

  @coarse.change(gravity, 1)
  @medium.change(gravity, 1)
  @fine.change(gravity, 1)
  @counted = proof_only(@counted + [gravity])
}

// Readings leave in the order that they were added.
pub fn Tally.remove(edit self, gravity: Gravity) {
  proved require 0 < @counted.size <= Size.max_items() and @counted[0] == gravity
  claim @counted == (old @counted)[1..]
  claim never panics

  @coarse.change(gravity, -1)
  @medium.change(gravity, -1)
  @fine.change(gravity, -1)
  @counted = proof_only(@counted[1..])
}

// Returns the gravity that would be at the position `rank`, if the readings were sorted. Each
// histogram is searched within one bin of the one before it, so in at most 100 steps.
pub fn Tally.at_rank(self, rank: Size) -> Gravity {
  proved require rank < @counted.size <= Size.max_items()
  claim count_below(@counted, result.units) <= rank < count_below(@counted, result.units + 1)
  claim never panics
  claim terminates

  roughly = @coarse.find(rank, Edge { millionths: lowest, below: 0 }, @counted)
  nearly = @medium.find(rank, roughly, @counted)
  Density.units(@fine.find(rank, nearly, @counted).millionths)
}

pub spec fn count_below(gravities: [Gravity], millionths: Int) -> Int {
  claim 0 <= result <= gravities.size
  claim if millionths <= lowest { result == 0 }
  claim if millionths > highest { result == gravities.size }

  gravities.count(gravity => gravity.units < millionths)
}

// The range of a Gravity, in millionths.
const lowest = 800_000
const highest = 1_500_000

// The bins begin at `lowest`, and each is `width` millionths wide.
type Histogram { width: Int, counts: List<Int> }

spec fn is_histogram_of(histogram: Histogram, gravities: [Gravity]) -> Bool {
  histogram.width > 0
    and histogram.counts.size == (highest - lowest) / histogram.width + 1
    and every bin in 0..histogram.counts.size {
      histogram.counts[bin]
        == count_below(gravities, lowest + (bin + 1) * histogram.width)
          - count_below(gravities, lowest + bin * histogram.width)
    }
}

// The gravity at which a bin begins, and the number of readings that are below it.
data Edge { millionths: Int, below: Int }

fn Histogram.new(width: Int) -> Histogram {
  Histogram { width, counts: List.filled((highest - lowest) / width + 1, 0) }
}

fn Histogram.change(edit self, gravity: Gravity, amount: Int) {
  @counts[(gravity.units - lowest) / @width] += amount
}

// Searches upward from `start` for the bin that has the reading of that rank.
fn Histogram.find(self, rank: Size, start: Edge, counted: ProofOnly<List<Gravity>>) -> Edge {
  proved require @width <= 10_000 and is_histogram_of(self, counted)
  proved require rank < counted.size <= Size.max_items()
  proved require start.millionths >= lowest and (start.millionths - lowest) % @width == 0
  proved require start.below == count_below(counted, start.millionths) and start.below <= rank
  claim never panics
  claim terminates
  claim lowest <= result.millionths <= highest and (result.millionths - lowest) % @width == 0
  claim result.below == count_below(counted, result.millionths)
  claim result.below <= rank < count_below(counted, result.millionths + @width)

  var bin = (start.millionths - lowest) / @width, below = start.below
  while below + @counts[bin] <= rank {
    decreases @counts.size - bin
    invariant 0 <= bin < @counts.size
      and below == count_below(counted, lowest + bin * @width)
      and below <= rank

    below += @counts[bin]
    bin += 1
  }

  Edge { millionths: lowest + bin * @width, below }
}
