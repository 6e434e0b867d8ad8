// Counts readings by their gravity, so that finding a median takes no longer for many than for few.
import ./units { Density, Gravity }

// Each histogram counts the same readings, to two more decimals than the one before it.
pub type Tally { coarse: Histogram, medium: Histogram, fine: Histogram }

pub fn Tally.new() -> Tally {
  Tally { coarse: Histogram.new(10_000), medium: Histogram.new(100), fine: Histogram.new(1) }
}

pub fn Tally.add(edit self, gravity: Gravity) { @change(gravity, 1) }

pub fn Tally.remove(edit self, gravity: Gravity) { @change(gravity, -1) }

fn Tally.change(edit self, gravity: Gravity, amount: Int) {
  @coarse.change(gravity, amount)
  @medium.change(gravity, amount)
  @fine.change(gravity, amount)
}

// Returns the gravity that would be at the position `rank`, if the readings were sorted. Each
// histogram is searched within one bin of the one before it, so in at most 100 steps.
pub fn Tally.at_rank(self, rank: Size) -> Gravity {
  roughly = @coarse.find(rank, Edge { millionths: lowest, below: 0 })
  nearly = @medium.find(rank, roughly)
  Density.units(@fine.find(rank, nearly).millionths)
}

// The range of a Gravity, in millionths.
const lowest = 800_000
const highest = 1_500_000

// The bins begin at `lowest`, and each is `width` millionths wide.
type Histogram { width: Int, counts: List<Int> }

// The gravity at which a bin begins, and the number of readings that are below it.
data Edge { millionths: Int, below: Int }

fn Histogram.new(width: Int) -> Histogram {
  Histogram { width, counts: List.filled((highest - lowest) / width + 1, 0) }
}

fn Histogram.change(edit self, gravity: Gravity, amount: Int) {
  @counts[(gravity.units - lowest) / @width] += amount
}

// Searches upward from `start` for the bin that has the reading of that rank.
fn Histogram.find(self, rank: Size, start: Edge) -> Edge {
  var bin = (start.millionths - lowest) / @width, below = start.below
  while below + @counts[bin] <= rank {
    below += @counts[bin]
    bin += 1
  }

  Edge { millionths: lowest + bin * @width, below }
}
