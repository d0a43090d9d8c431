// Judges a proposed contract against a client's playbook of acceptable terms.

pub module

import ./caps
import ./periods

pub type Amount = caps.Amount
pub type Money = caps.Money
pub type Cap = caps.Cap
pub type Worth = caps.Worth

pub type Period = periods.Period
pub type Span = periods.Span
