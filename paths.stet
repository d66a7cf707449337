// Parses field paths, which are written as in C: `parent->times[1].seconds`.

// An arrow is two steps, since it follows a pointer and then names a field.
pub type Step = field(Text) | index(Size) | follow

// The position counts bytes from the start of the path.
pub data BadSyntax { path: Text, position: Size }

BadSyntax is Shown {
  fn text(self) -> Text { "\"{@path}\" stops being a field path at byte {@position}" }
}

// Anything else can be in a name, since the inspected program may be in any language.
const name_endings = ascii_set(".->[] \t\r\n")

// The result always begins with a field.
pub fn parse(path: Str) -> List<Step> fails BadSyntax {
  claim if succeeds { result.size > 0 }

  var steps = List<Step>(), rest = path
  loop {
    decreases rest.size

    name = rest[..rest.find_in(name_endings) else rest.size]
    if name.is_empty() { fail bad_syntax(path, rest) }
    steps.push(:field(name))
    rest = rest[name.size..]

    while rest.strip_prefix("[") is some(inside) {
      (digits, after) = inside.cut(']')
      index = parse_index(digits) else fail bad_syntax(path, inside)
      steps.push(:index(index))
      rest = after else fail bad_syntax(path, "")
    }

    if rest.is_empty() { return steps }
    if rest.strip_prefix("->") is some(after) {
      steps.push(:follow)
      rest = after
    } else {
      rest = rest.strip_prefix(".") else fail bad_syntax(path, rest)
    }
  }
}

fn parse_index(digits: Str) -> Size? { Size.of(try digits.parse_digits(10)) }

fn bad_syntax(path: Str, rest: Str) -> BadSyntax {
  require rest.size <= path.size

  BadSyntax { path, position: path.size - rest.size }
}
