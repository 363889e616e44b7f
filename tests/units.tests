import methodfile { Daltons, Millidaltons, Minutes, Ppm, Seconds }
import ./helpers { One, loaded, refusal, summary, value }

test "a number is read with its unit" {
  expect value<Ppm>(each("5 ppm", "5ppm", "+5.0  ppm", "0.5e1 ppm")) == 5
  expect value<Duration>("1.5 min") == 90s
}

test "ppm and millidaltons are never mixed" {
  expect refusal<Millidaltons>("5 ppm")
    == `expected a number and then mDa or Da, but found "5 ppm", and converting that needs a mass`
  expect refusal<Ppm>("5 mDa")
    == `expected a number and then ppm, but found "5 mDa", and converting that needs a mass`
}

type Window = Millidaltons where it > 0
type Tolerance = relative(Ppm) | absolute(Window)

test "ppm and millidaltons aren't mixed inside another type" {
  expect summary<One<Window?>>("x = 5 ppm") == ["m:1 x wrong_unit"]
  expect summary<One<List<Ppm>>>(`x = { 5 ppm, 0 mDa }`) == ["m:1 x[2] wrong_unit"]
  expect summary<One<Tolerance>>(`x = { absolute = 5 ppm }`) == ["m:1 x.absolute wrong_unit"]
}

test "a unit is never assumed, guessed at or dropped" {
  written = each("5", "mDa", "5 MDa", "5 kDa", "5 ppm mDa", "5 min", `{ 5 mDa }`)
  expect summary<One<Millidaltons>>("x = {written}") == ["m:1 x wrong_unit"]
  expect summary<One<F64>>("x = 5 ppm") == ["m:1 x wrong_type"]
  expect summary<One<Seconds>>("x = 5 ms") == ["m:1 x wrong_unit"]
}

test "units that need no mass are converted, and rounded only once" {
  expect value<Millidaltons>("0.0041 Da") == 4.1 and value<Daltons>("-4.1 mDa") == -0.0041
  expect value<Seconds>("4.1 min") == 246 and value<Minutes>("6.6 s") == 0.11
  expect value<Minutes>("10 s") == Minutes(1.0 / 6.0) and value<Minutes>("0 s") == 0
  expect F64(value<Minutes>("inf s")) == F64.infinity()
  expect refusal<Seconds>(each("1e308 min", "1e99999999999999999999 min", "nan min")) != ""
}

test "conversion agrees with arithmetic on whole numbers" (n: i32) {
  expect F64(value<Seconds>("{n} min")) == F64(Int(n) * 60)
  expect F64(value<Minutes>("{n} s")) == F64(n) / 60
  expect F64(value<Millidaltons>("{n} Da")) == F64(Int(n) * 1000)
  expect F64(value<Daltons>("{n} mDa")) == F64(n) / 1000
}

type Shift = Decimal(6)
Shift is methodfile.Field { unit = :daltons }
type RunTime = distinct Int where 1 <= it <= 600
RunTime is methodfile.Field { unit = :minutes }

test "a lab's own number types can have units" {
  expect value<Shift>("1007.276 mDa") == 1.007276 and value<RunTime>("120 s") == 2
  expect summary<One<Shift>>("x = 5 ppm") == ["m:1 x wrong_unit"]
  expect refusal<RunTime>("90 s") == `expected a whole number (in min), but found "90 s"`
}

type Gradient = Minutes where it >= 0
data Amounts { tolerance: Window, gradient: Gradient, shift: Shift, run: RunTime?, delay: Duration }

test "a number is written with its unit" {
  amounts = Amounts { tolerance: 2.5, gradient: 12, shift: 1.5, run: 30, delay: 1.25s }
  expect methodfile.to_text(amounts).lines() == [
    "tolerance = 2.5 mDa",
    "gradient = 12 min",
    "shift = 1.500000 Da",
    "run = 30 min",
    "delay = 1.25 s",
  ]
}

test "any amounts read back" (amounts: Amounts) {
  expect loaded<Amounts>(methodfile.to_text(amounts)) == amounts
}
