// Adjusts live and historical prices for splits and reverse splits.

pub module

import ./factor

pub type Factor = factor.Factor
pub type Term = factor.Term
pub type Ticks = factor.Ticks
