# subtotals

A Stet package that rebuilds the hidden hierarchy of a flat list of figures, by finding which rows total their neighbors.
