// Calm and stormy spells: GARCH models of changing variability, and risk limits made from them.

pub module
