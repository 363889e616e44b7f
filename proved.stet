// Generic code is only proved for the types that it's given, so this gives it one of each shape.
// The package's users can't import this file.
import grants
import ./methodfile { Daltons, Millidaltons, Minutes, Ppm, Seconds }

type Shift = Decimal(6)
Shift is methodfile.Field { unit = :daltons }

pub type Tolerance = exact | absolute(Millidaltons) | both(relative: Ppm, floor: Millidaltons)
pub data Window { start: Minutes, end: Minutes = 60 } where 0 <= start < end

pub data EveryShape {
  name: Text where it.size > 0,
  tolerance: Tolerance,
  windows: List<Window>,
  shifts: Map<Text, Shift>,
  charges: Set<i8>,
  dwell: Duration??,
  counts: (Int, u8, u16, u32, u64, i16, i32, i128),
  weights: [F32; 2],
  flags: Box<(Bool, Char)>,
}

pub fn rewrite(folder: grants.Readable, name: Str) -> Text {
  methodfile.to_text(methodfile.load<EveryShape>(folder, name))
}

// The claims about units go by a type's `unit`, so they'd still hold if that were the wrong one.
pub proof fn types_have_their_units() {
  claim Ppm.unit is some(:ppm)
  claim Millidaltons.unit is some(:millidaltons) and Daltons.unit is some(:daltons)
  claim Seconds.unit is some(:seconds) and Minutes.unit is some(:minutes)
}
