// Fits vector autoregressions to several series that move each other.

pub module
