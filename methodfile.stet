// Reads adduct-matching method files into records that the caller declares.

pub module
