// The earth mover's distance between histograms: the least work that reshapes one into another.

pub module

import ./core/histogram

pub type Mass = histogram.Mass

pub type Histogram<Bin: Owned + Copy> = histogram.Histogram<Bin>
pub type HistogramError = histogram.HistogramError

// Makes a histogram whose bins are 0, 1, 2 and so on.
pub fn from_counts(counts: [Int]) -> Histogram<Int> fails HistogramError {
  Histogram.of(List.filled_by(counts.size, bin => (Int(bin), counts[bin])))
}
