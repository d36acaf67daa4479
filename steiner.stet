// Builds a low-cost tree that joins chosen nodes of a graph: the Steiner tree problem.

pub module
