// A good method for the demo's record, and a way to write a study that includes it.
import ./helpers { File, on_disk, put }

pub const base = """
  name = Base
  polarity = positive
  precursor_tolerance = 5 ppm
  fragment_tolerance = 10 mDa
  retention = \{ start = 1 min, end = 12 min }
  max_charge = 2
  adducts = \{ \{ name = [M+H]+, shift = 1.007276 Da } }
  """

// Writes a method file that has these lines, beside the file `base`.
pub fn study(lines: [Str]) -> File {
  put("base", base)
  put("m", lines.join("\n"))
  on_disk
}
