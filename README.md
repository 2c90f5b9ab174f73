# splitadjust
Adjusts live and historical prices for splits and reverse splits, with exact ratios and integer ticks.
