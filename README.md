# One More Page Turn
A Stet package that finds an e-reader's shutdown thresholds by temperature and battery age. SPEC.md describes it.
