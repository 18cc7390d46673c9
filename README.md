# Brightness Estimate Logbook

An HTTP logbook for estimates of variable stars' brightness. SPEC.md describes it.
