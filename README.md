# earthmover
A Stet package that ranks histograms by the earth mover's distance: the least work that reshapes one into another.
