// Finds the items in a mixed, dated list that recur at a steady interval.

pub module

import ./search/cadence

pub type Gap = cadence.Gap

pub type Count = cadence.Count

pub type Cadence = cadence.Cadence
