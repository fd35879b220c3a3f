// The ways of typing a formula that people read differently, and how to type each meaning.
import ./mistake { Mistake }

pub table Doubt        | example: Str   | one_way: Str | other_way: Str {
  beside_divisor       | "a div bc"     | "a div (bc)" | "(a div b)c"
  mixed_number         | "2 frac(1, 2)" | "(2 + 1/2)"  | "2*frac(1, 2)"
  beside_denominator   | "a/bc"         | "a/(bc)"     | "frac(a, b)c"
  second_slash         | "a/b/c"        | "(a/b)/c"    | "a/(b/c)"
  beside_exponent      | "a^mn"         | "a^(mn)"     | "a^m n"
  slash_after_exponent | "a^m/n"        | "a^(m/n)"    | "a^m / n"
  second_exponent      | "a^b^c"        | "(a^b)^c"    | "a^(b^c)"
  exponent_or_index    | "2³√8"         | "2³ √8"      | "2 ³√8"
  latex_index          | "sqrt[n]x"     | "root(n, x)" | "sqrt(n)x"
  beside_root          | "√ab"          | "√(ab)"      | "√a b"
  bracket_after_root   | "√(a)(b)"      | "√((a)(b))"  | "√(a) (b)"
  slash_after_root     | "√a/b"         | "√(a/b)"     | "√a / b"
  exponent_after_root  | "√a²"          | "√(a²)"      | "sqrt(a)²"
}

pub fn Doubt.mistake_at(self, offset: Size) -> Mistake {
  Mistake { offset, message: "{@example} can mean two things: type {@one_way} or {@other_way}" }
}
