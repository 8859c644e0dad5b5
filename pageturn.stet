// Finds the latest point at which an e-reader can shut down and still have the power to save.

pub module
