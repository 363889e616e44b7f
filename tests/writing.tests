import big
import methodfile { Field }
import ./helpers { One, loaded }

fn reads_back<T: Field + Equal>(record: T) -> Bool {
  loaded<T>(methodfile.to_text(record)) == record
}

type Polarity = positive | negative
data Adduct { name: Text, charge: Int = 1 }

data Method {
  title: Text,
  polarity: Polarity,
  charges: (Int, Int),
  column: Text?,
  adducts: List<Adduct>,
}

test "a method is written as a chemist would write it" {
  method = Method {
    title: "Lipids, plasma",
    polarity: :positive,
    charges: (1, 2),
    column: none,
    adducts: [Adduct { name: "[M+H]+" }, Adduct { name: "[M+2H]2+", charge: 2 }],
  }

  expect methodfile.to_text(method) == """
    title = "Lipids, plasma"
    polarity = positive
    charges = \{ 1, 2 }
    column = none
    adducts = \{
      \{ name = [M+H]+, charge = 1 }
      \{ name = [M+2H]2+, charge = 2 }
    }

    """
}

test "any method reads back" (method: Method) { expect reads_back(method) }

test "text that looks like syntax reads back wherever it is" {
  text: Text = each(
    "",
    " a",
    "a\t",
    "none",
    "include",
    "include a",
    "# a",
    "a # b",
    "a,b",
    "a = b",
    `{`,
    `}`,
    `"`,
    `\`,
    "a\nb",
    "a\r",
    "\u{feff}a",
    "\u{fffd}",
    "\u{0}",
    "\u{a0}",
    "µs",
  )
  expect reads_back([text].list())
  expect reads_back(One<Text?> { x: text })
  expect reads_back(Map.of_pairs([(text, text)]))
}

const words = ["override", "include", "none", "a", " ", "\t", "\u{a0}", `"`]

type Word = Int where 0 <= it < words.size
type Words = List<Word> where it.size <= 4

test "text that's made of keywords reads back wherever it is" (drawn: Words) {
  text = drawn.map(index => words[index]).join("")
  expect reads_back(One { x: [text].list() })
  expect reads_back(Map.of_pairs([(text, text)]))
  expect reads_back(One { x: Map.of_pairs([(some(Serial(text)), [[text].list()].list())]) })
}

type Real = F64 where not it.is_nan()
type Single = F32 where not it.is_nan()
type Shift = Decimal(6)

data Numbers {
  a: Int,
  b: i8,
  c: i16,
  d: i32,
  e: u8,
  f: u16,
  g: u32,
  h: u64,
  i: i128,
  j: Real,
  k: Single,
  l: Shift,
}

test "any number reads back" (numbers: Numbers) { expect reads_back(numbers) }

test "the ends of a float's range read back" {
  expect reads_back(One {
    x: each(F64.infinity(), -F64.infinity(), F64.max_value(), 5e-324, 0.1 + 0.2),
  })
}

type Gate = everything | include | after(Int?) | between(start: Int, end: Int) | either(Gate, Gate)
type Serial = distinct Text

data Shapes {
  gate: Gate?,
  twice: Bool?? = some(none),
  boxed: Box<Char?>?,
  grid: List<List<Text?>>,
  serials: Set<Serial>,
  pair: [Gate; 2],
  by_pair: Map<(Int, Text), List<Gate>>,
}

test "any shape reads back" (shapes: Shapes) { expect reads_back(shapes) }

data Blank {}

test "a record with no fields reads back" { expect reads_back(Blank {}) }

test "a NaN isn't written" {
  expect methodfile.to_text(One { x: 0.0 / 0.0 }) fails :not_a_number
  expect methodfile.to_text(One { x: F32(0.0 / 0.0) }) fails :not_a_number
}

data Chain { next: Chain? }

fn chain(depth: Int) -> Chain {
  var outer = Chain { next: none }
  for _ in 0..depth { outer = Chain { next: outer } }
  outer
}

test "nothing is written that's too deep to load" {
  expect reads_back(chain(100))
  expect methodfile.to_text(chain(101)) fails :too_deep
}

type Nest =
  | leaf
  | alone(Nest)
  | several(Nest, Int)
  | in_list(List<Nest>)
  | in_array([Nest; 1])
  | in_tuple((Nest, Int))
  | in_optional(Nest??)
  | in_value(Map<Int, Nest>)
  | in_key(Map<List<Int>, Int>)

// Returns how deep the blocks of the text nest.
fn nesting(text: Str) -> Int {
  var depth = 0, deepest = 0
  for char in text.chars {
    if char == '{' { depth += 1 } else if char == '}' { depth -= 1 }
    deepest = max(deepest, depth)
  }

  deepest
}

test "every kind of block counts as deep when it's written as when it's loaded" {
  var nest: Nest = each(
    :alone(:leaf),
    :several(:leaf, 1),
    :in_list([:alone(:leaf)]),
    :in_array([:alone(:leaf)]),
    :in_tuple((:alone(:leaf), 1)),
    :in_optional(some(some(:alone(:leaf)))),
    :in_value(Map.of_pairs([(1, Nest.alone(:leaf))])),
    :in_key(Map.of_pairs([([1].list(), 1)])),
  )
  for _ in nesting(methodfile.to_text(One { x: nest }))..100 { nest = :alone(nest) }
  expect nesting(methodfile.to_text(One { x: nest })) == 100
  expect reads_back(One { x: nest })
  expect methodfile.to_text(One { x: Nest.alone(nest) }) fails :too_deep
}

// A Nat reads at most 5,000 digits.
test "a number that's too long for its own type to read isn't written" {
  expect reads_back(One { x: big.Nat.from_u64(10).pow(4999) })
  expect methodfile.to_text(One { x: big.Nat.from_u64(10).pow(5000) }) fails :not_read_back("Nat")
}

// It refuses some of the text that it prints, and reads some as another value.
data Formula { text: Text }

Formula is Shown {
  fn text(self) -> Text { @text }
}

Formula is FromText {
  fn read(text: Str) -> Formula? {
    if text.size > 3 { none } else { Formula { text: text.upper_ascii() } }
  }
}

fn is_written<T: Field>(record: T) -> Bool {
  _ = methodfile.to_text(record) catch _ { return false }
  true
}

test "whatever a type makes of its own text, what's written reads back" (formula: Formula) {
  is_sound = FromText.read<Formula>("{formula}") == formula
  record = One { x: [formula].list() }
  expect is_written(record) == is_sound
  if is_sound { expect reads_back(record) }
}
