// One lab's record, and a command that checks a method file against it. It prints the method with
// its includes and defaults filled in, or else every problem.
import grants
import methodfile { Daltons, Millidaltons, Minutes, Ppm }

pub type Polarity = positive | negative
pub type Charge = Int where 1 <= it <= 6

pub data Adduct { name: Text, shift: Daltons, charge: Charge = 1 }
pub data Window { start: Minutes, end: Minutes } where 0 <= start < end

pub data Method {
  name: Text,
  polarity: Polarity,
  precursor_tolerance: Ppm where 0 < it <= 50,
  fragment_tolerance: Millidaltons where 0 < it <= 100,
  retention: Window,
  min_charge: Charge = 1,
  max_charge: Charge,
  adducts: List<Adduct> where not it.is_empty(),
} where min_charge <= max_charge

fn main() -> u8 {
  [folder, name] = Env.args() else {
    Log.line("usage: demo FOLDER FILE")
    return 2
  }

  method = methodfile.load<Method>(grants.readable("{folder}"), "{name}") catch error {
    Console.print("{error}")
    return 1
  }

  Console.print(methodfile.to_text(method).trim_end())
  0
}
