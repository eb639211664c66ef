// Prints 100,000 times from midnight, which are all appended to one text. Its arguments are how
// many milliseconds apart they are, and what goes before each.
import dateword { DateTime }

fn main() {
  [apart, before] = Env.args() else panic("two arguments")
  step = (apart.to_int() else panic("a number")) * 1ms
  prefix = before.bytes.utf8() else panic("a text")

  var text = ""
  for n in 0..100_000 {
    text.add(prefix)
    DateTime(2027, 1, 7).plus(n * step).add_to(edit text)
    text.add("\n")
  }

  Console.print(text.trim_suffix("\n"))
}
