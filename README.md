# spells

A Stet package that fits GARCH models, forecasts risk limits and backtests them. SPEC.md says what
it's for.
