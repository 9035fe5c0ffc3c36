// The plot that's being marked.
import ./rules/plot { Limits }
import ./rules/stand { Stand }
import ./rules/tally { species_of }
import ./sample { sample_plot }

pub var stand = Stand(sample_plot(), Limits {})

pub live species = species_of(@stand.plot)
