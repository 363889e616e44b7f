// Reads adduct-matching method files into records that the caller declares.

pub module

import ./src/problems
import ./src/source

pub type Problem = problems.Problem
pub type Kind = problems.Kind
pub type Line = source.Line
