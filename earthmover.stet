// The earth mover's distance between histograms: the least work that reshapes one into another.

pub module
