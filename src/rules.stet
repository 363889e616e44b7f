// Says which of a type's `where` conditions a value breaks.
import type_parts { Rule }
import ./problems { Place, Problem }

pub fn unmet(rule: Rule, place: Place) -> Problem {
  place.problem(:unmet_rule, rule.message else "must meet `{rule.source}`")
}
