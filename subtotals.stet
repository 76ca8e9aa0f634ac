// Rebuilds the hidden hierarchy of a flat list of figures, by finding which rows total their
// neighbors.

pub module

import ./forest

pub type Row = forest.Row
pub type Allowance = forest.Allowance
pub type Node = forest.Node
pub type Forest = forest.Forest
