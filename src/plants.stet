// The plants of the floodplain.

// A plant takes `room` in the stomach and is ground for `hours`. It yields all of its `energy` if
// it gets `toughness` grinding in each of them. Its `grit` is how hard it is on the stones.
pub table Plant | title: Str  | room: Int | hours: Int | toughness: Int | energy: Int | grit: Int {
  moss          | "moss"      | 1         | 3          | 2              | 12          | 0
  horsetail     | "horsetail" | 1         | 3          | 8              | 27          | 4
  ginkgo        | "ginkgo"    | 2         | 5          | 8              | 35          | 1
  fern          | "fern"      | 2         | 6          | 16             | 60          | 2
  tree_fern     | "tree fern" | 3         | 8          | 24             | 100         | 2
  cycad         | "cycad"     | 3         | 10         | 36             | 150         | 3
}
