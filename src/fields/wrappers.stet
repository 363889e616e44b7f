// Refined and distinct types, Boxes and Frozens, which are written as the value that they wrap.
part of fields

every wrapper of Field is Field {
  fn build(value: Value, place: Place, edit problems: List<Problem>) -> Self? fails Unmet {
    Self { for _<F> => try read<F>(value, place, edit problems) }
  }

  fn read(value: Value, place: Place, edit problems: List<Problem>) -> Self? {
    var unmet: Int? = none
    built = build(value, place, edit problems) catch Unmet(failure) {
      unmet = failure.rule
      none
    }

    if built is not none { return built }

    found = rules.broken(Self.facts.rules, ["it"], [], unmet, path => {
      if path is ["it", ..] { Self.measure(value, path[1..]) } else { none }
    })

    for broken in found { problems.push(place.problem(:unmet_rule, broken.message)) }
    none
  }

  fn form() -> Form {
    for _<F> in Self {
      return if F.unit is none { F.form() } else { :other }
    }

    panic("a wrapper has one part")
  }

  fn shape() -> Shape {
    for _<F> in Self { return shape<F>() }
    panic("a wrapper has one part")
  }

  fn write(self, depth: Int) -> Written fails WriteError {
    for part in Self { return write(self[part], depth) }
    panic("a wrapper has one part")
  }

  fn measure(value: Value, path: [Str]) -> Measure? {
    for _<F> in Self { return measure<F>(value, path) }
    panic("a wrapper has one part")
  }
}
