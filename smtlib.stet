// Builds typed formulas, and writes them as SMT-LIB scripts for a solver.

pub module
