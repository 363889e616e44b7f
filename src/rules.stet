// Finds all of the `where` conditions that a refused value breaks.
//
// Stet decides whether a value is built, but it stops at the first false condition, and can't try
// any while a field is missing or wrong. So once a value is refused, its other conditions are
// judged here from what the file says. Nothing here can let a value through, or refuse a good one.
import decimal { Unbounded }
import type_parts { End, Range, Rule }
import ./amounts { Amount }
import ./units { Unit }

// What a condition is about, such as a field's value or a list's size. Only a number has an amount.
pub data Measure { amount: Amount?, written: Text, unit: Unit? = none }

pub fn count(size: Int) -> Measure {
  Measure { amount: :exact(Unbounded.of_int(size)), written: "{size}" }
}

// `fields` are those at fault, or all that the condition mentions if that isn't known. `message` is
// for the chemist.
pub data Broken { fields: List<Text>, message: Text }

// `fields` are the names that the rules have for the value's parts, and a rule that mentions a
// `hidden` one waits. `unmet` is the rule that Stet found false, if it could try them. `measure` is
// given an operand such as `it` or `adducts.size`, split at its dots, and returns none if that
// isn't known.
pub fn broken(
  rules: [Rule],
  fields: [Str],
  hidden: [Text],
  unmet: Int?,
  measure: fn([Str]) -> Measure?,
) -> List<Broken> {
  var found = List<Broken>()
  for index, rule in rules {
    if unmet is some(first) and index < first { continue }
    if not hidden.is_empty() and fields_in(rule.source).any(name => hidden.has(name)) { continue }
    trial = Trial { fields, is_unmet: unmet == index }
    if (missed_range(rule, measure) else false_comparison(rule, trial, measure)) is some(judged) {
      own = if rule.message is some(message) { " ({message})" } else { "" }
      found.push(Broken { ..judged, message: judged.message + own })
    } else if trial.is_unmet {
      message = rule.message else must_meet(rule)
      found.push(Broken { fields: fields_in(rule.source), message })
    }
  }

  found
}

const not_in_paths = ascii_set_where(c => c is not 'a'..='z' | 'A'..='Z' | '0'..='9' | '_' | '.')

// Returns the names in some code that could be the record's own fields. So `window.end` gives just
// `window`.
fn fields_in(code: Str) -> List<Text> {
  code.replace("..", " ").split_in(not_in_paths).filter_map(path => {
    (name, _) = path.trim_prefix("self.").cut('.')
    if name.is_empty() { none } else { copy name }
  })
}

fn must_meet(rule: Rule) -> Text { "must meet `{rule.source.words().list().join(" ")}`" }

// Says how a rule's range is missed. Returns none if it's met, or can't be judged.
fn missed_range(rule: Rule, measure: fn([Str]) -> Measure?) -> Broken? {
  range = try rule.range
  subject = if range.part.is_empty() { "it" } else { range.part }
  found = try match range.unit {
    :number => measure([subject])
    :bytes | :items => measure([subject, "size"])
    :characters => measure([subject, "char_count()"])
  }

  if not is_outside(try found.amount, range.low, range.high) { return none }
  message = if range.unit is :number {
    symbol = if found.unit is some(unit) { " {unit.symbol}" } else { "" }
    "must be {bounds(range, symbol)}, but is {found.written}"
  } else {
    "its number of {range.unit.name} must be {bounds(range, "")}, but is {found.written}"
  }

  Broken { fields: [subject], message }
}

fn is_outside(found: Amount, low: End?, high: End?) -> Bool {
  is_past(found, low, -1) or is_past(found, high, 1)
}

// `side` is -1 for the low end, and 1 for the high end.
fn is_past(found: Amount, end: End?, side: Int) -> Bool {
  some(bound) = end else return false
  limit = literal(bound.words) else return false
  order = found.compare(:exact(limit))
  order == side or (order == 0 and bound.is_open)
}

fn bounds(range: Range, symbol: Str) -> Text {
  var limits = List<Text>()
  if range.low is some(low) {
    limits.push("{if low.is_open { "above" } else { "at least" }} {bound_text(low, symbol)}")
  }

  if range.high is some(high) {
    limits.push("{if high.is_open { "below" } else { "at most" }} {bound_text(high, symbol)}")
  }

  limits.join(" and ")
}

fn bound_text(end: End, symbol: Str) -> Text {
  if literal(end.words) is some(limit) { "{limit}{symbol}" } else { end.words }
}

// Whether each comparison holds when its left side is less than, equal to or greater than its
// right.
table holds_when(operator: Str) -> [Bool; 3]? {
  "<"  => [true, false, false]
  "<=" => [true, true, false]
  "==" => [false, true, false]
  "!=" => [true, false, true]
  ">=" => [false, true, true]
  ">"  => [false, false, true]
  else => none
}

// What's known of a rule apart from its words.
type Trial { fields: [Str], is_unmet: Bool }

// Says whether a word is a named constant that the rule may have missed. Stet doesn't give its
// value, so nothing is laid to one until Stet has found the rule false.
fn Trial.may_have_missed(self, word: Str) -> Bool {
  @is_unmet
    and is_operand(word)
    and literal(word) is none
    and word is not "true" | "false" | "none"
    and not word.starts_with("@")
    and not fields_in(word).any(name => name == "self" or @fields.has(name))
}

// A value from the file that's in a false comparison. If it isn't sure, it's compared with a named
// constant, and may be right.
type Culprit { operand: Text, written: Text, is_sure: Bool = true }

fn unsure_culprit(word: Str, measure: fn([Str]) -> Measure?) -> List<Culprit> {
  found = measure_word(word, measure) else return []
  [Culprit { operand: word, written: found.written, is_sure: false }]
}

// Says how a rule such as `0 <= start < end and charge is 1..=3` is broken. Returns none if it
// holds, or can't be judged.
fn false_comparison(rule: Rule, trial: Trial, measure: fn([Str]) -> Measure?) -> Broken? {
  words = rule.source.words().list()
  var culprits = List<Culprit>()

  // One false clause only makes the rule false if none of the others hides an `or` or a bracket.
  for clause in words.split_where(word => word == "and") {
    for culprit in try culprits_in(clause, trial, measure) { _ = culprits.push_unique(culprit) }
  }

  if culprits.any(culprit => culprit.is_sure) { culprits.retain(culprit => culprit.is_sure) }
  if culprits.is_empty() { return none }
  values = culprits.map(culprit => "{culprit.operand} is {culprit.written}")
  Broken {
    fields: culprits.flat_map(culprit => fields_in(culprit.operand)),
    message: "{must_meet(rule)}, but {values.join(" and ")}",
  }
}

// Returns none if the clause has a form that isn't known here.
fn culprits_in(clause: [Str], trial: Trial, measure: fn([Str]) -> Measure?) -> List<Culprit>? {
  match clause {
    ["not", call] => {
      size = "{try call.strip_suffix(".is_empty()")}.size"
      chain_culprits([size, ">", "0"], trial, measure)
    }
    [subject, "is", "not", ..] => pattern_culprits(subject, clause[3..], false, trial, measure)
    [subject, "is", ..] => pattern_culprits(subject, clause[2..], true, trial, measure)
    else => chain_culprits(clause, trial, measure)
  }
}

// The words are to be operands, with a comparison between each two.
fn chain_culprits(words: [Str], trial: Trial, measure: fn([Str]) -> Measure?) -> List<Culprit>? {
  if words.size % 2 == 0 or not is_operand(words[0]) { return none }
  var culprits = List<Culprit>()
  for at in 2..words.size by 2 {
    (left_word, right_word) = (words[at - 2], words[at])
    outcomes = try holds_when(words[at - 1])
    if not is_operand(right_word) { return none }
    if trial.may_have_missed(right_word) { culprits.append(unsure_culprit(left_word, measure)) }
    if trial.may_have_missed(left_word) { culprits.append(unsure_culprit(right_word, measure)) }
    left = operand(left_word, measure) else continue
    right = operand(right_word, measure) else continue
    (some(left_amount), some(right_amount)) = (left.amount, right.amount) else continue
    if outcomes[left_amount.compare(right_amount) + 1] { continue }
    for (word, found) in [(left_word, left), (right_word, right)] {
      if literal(word) is none {
        culprits.push(Culprit { operand: word, written: found.written })
      }
    }
  }

  culprits
}

// The pattern is to be numbers or ranges, with a `|` between each two.
fn pattern_culprits(
  subject: Str,
  pattern: [Str],
  should_match: Bool,
  trial: Trial,
  measure: fn([Str]) -> Measure?,
) -> List<Culprit>? {
  if not is_operand(subject) { return none }
  var ranges = List<(End?, End?)>(), has_constant = false
  for choice in pattern.split_where(word => word == "|") {
    [word] = choice else return none
    (low, high) = ends_of(word)
    for end in [low, high] {
      some(bound) = end else continue
      if literal(bound.words) is not none { continue }
      if not trial.may_have_missed(bound.words) { return none }
      has_constant = true
    }

    ranges.push((low, high))
  }

  if has_constant { return unsure_culprit(subject, measure) }
  found = operand(subject, measure) else return []
  amount = found.amount else return []
  matches = ranges.any(((low, high)) => not is_outside(amount, low, high))
  if matches == should_match { [] } else { [Culprit { operand: subject, written: found.written }] }
}

// Reads a pattern such as `2`, `1..=3`, `1..4` or `1..`.
fn ends_of(pattern: Str) -> (End?, End?) {
  (low, rest) = pattern.cut_text("..")
  high = if rest is some(after) { after.trim_prefix("=") } else { low }
  is_open = rest is some(after) and not after.starts_with("=")
  (end_at(low, false), end_at(high, is_open))
}

fn end_at(words: Str, is_open: Bool) -> End? {
  if words.is_empty() { none } else { End { words, whole: none, is_open } }
}

const name_bytes = ascii_set_where(c => c is 'a'..='z' | 'A'..='Z' | '0'..='9' | '_' | '-')

fn is_operand(word: Str) -> Bool {
  literal(word) is not none or path_of(word).all(step => {
    index_in(step) is not none or step.trim_suffix("()").bytes.all(byte => name_bytes.has(byte))
  })
}

// Splits `windows[0].end` into `windows`, `[0]` and `end`.
fn path_of(word: Str) -> List<Text> {
  word.trim_prefix("@").trim_prefix("self.").replace("[", ".[").split('.').map(step => copy step)
}

// Reads a step of a path such as `[0]`.
pub fn index_in(step: Str) -> Int? {
  (try (try step.strip_prefix("[")).strip_suffix("]")).to_int()
}

fn operand(word: Str, measure: fn([Str]) -> Measure?) -> Measure? {
  if literal(word) is some(amount) { return Measure { amount: :exact(amount), written: word } }
  measure_word(word, measure)
}

fn measure_word(word: Str, measure: fn([Str]) -> Measure?) -> Measure? {
  path = path_of(word)
  measure(path.map(step => step[..]))
}

// The suffixes of Stet's durations, each with its length in microseconds.
const duration_suffixes = [
  ("us", 1),
  ("ms", 1000),
  ("s", 1_000_000),
  ("m", 60_000_000),
  ("h", 3_600_000_000),
]

// Reads a number as Stet's code spells it. A duration is given in seconds, as its field is, and a
// character by its code.
fn literal(code: Str) -> Unbounded? {
  if code.char_list() is ['\'', char, '\''] { return Unbounded.of_int(Int(char)) }
  text = code.replace("_", "")
  for (suffix, micros) in duration_suffixes {
    amount = text.strip_suffix(suffix) else continue
    millionths = try decimal.read(amount, 6)
    return Unbounded.read("{i128(millionths) * micros}e-12")
  }

  Unbounded.read(text)
}
