// Adjusts live and historical prices for splits and reverse splits.

pub module
