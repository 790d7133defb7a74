// Sixteen-bit floats whose caller divides the bits between exponent and fraction.

pub module

import ./format

pub type ExponentBits = format.ExponentBits
pub type Format = format.Format
pub type Small = format.Small
