# smtlib
A Stet package that writes typed formulas as SMT-LIB scripts. SPEC.md says what it's for.
