// Moves data off flash blocks whose corrected-bit counts have climbed, while the drive is idle.

pub module

import ./retry

pub type RetryPolicy = retry.RetryPolicy
pub type InvalidPolicy = retry.InvalidPolicy
