// The plants of the floodplain.

// A plant takes `room` in the stomach and is ground for `hours`. It yields all of its `energy` if
// it gets `toughness` grinding in each of them. Its `grit` is how hard it is on the stones.
pub table Plant | title: Str  | room: Int | hours: Int | toughness: Int | energy: Int | grit: Int {
  moss          | "moss"      | 1         | 3          | 2              | 15          | 0
  horsetail     | "horsetail" | 1         | 3          | 8              | 45          | 4
  ginkgo        | "ginkgo"    | 2         | 5          | 8              | 70          | 1
  fern          | "fern"      | 2         | 6          | 16             | 120         | 2
  tree_fern     | "tree fern" | 3         | 8          | 24             | 200         | 2
  cycad         | "cycad"     | 3         | 10         | 36             | 300         | 3
}

// All the grinding that it takes to get the whole of the plant's energy.
pub fn Plant.grinding_needed(self) -> Int { @toughness * @hours }

// A plant yields the same share of its energy as it got of the grinding that it needs.
pub fn Plant.energy_from(self, grinding: Size) -> Int {
  claim 0 <= result <= @energy
  claim (result == @energy) == (grinding >= @toughness * @hours)
  claim if grinding < @toughness * @hours { result == @energy * grinding / (@toughness * @hours) }

  @energy * min(grinding, @grinding_needed()) / @grinding_needed()
}

pub proof fn more_grinding_never_yields_less(plant: Plant, less: Size, more: Size) {
  require less <= more
  claim plant.energy_from(less) <= plant.energy_from(more)
}

test "a fern yields in proportion to its grinding, up to what it holds" {
  expect [0, 48, 95, 96, 500].map(grinding => Plant.fern.energy_from(grinding))
    == [0, 60, 118, 120, 120]
}
