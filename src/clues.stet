// What a program's choice of names suggests about it.
import ./syntax { Expression }

const visitor_words: List<Text> = [
  "visitor", "guest", "viewer", "person", "people", "audience", "someone", "face", "motion", "pir",
  "presence", "touch", "touched", "button", "press", "pressed", "click", "clicked",
  "mousebuttondown", "fingerdown", "keydown",
]

// With one of these, a condition may just as well hold whenever nobody is there.
const absence_words: List<Text> = ["no", "not", "without", "idle", "absent", "empty"]

pub fn suggests_visitor(expression: Expression) -> Bool {
  words = words_in(expression)
  words.any(word => visitor_words.has(word) or visitor_words.has(word.trim_suffix("s")))
    and not words.any(word => absence_words.has(word))
}

// Whether a `for` goes through new visitors, or the input events that they cause.
pub fn suggests_arrivals(target: Expression, source: Expression) -> Bool {
  [target, source].any(each => {
    suggests_visitor(each) or words_in(each).any(word => word is "event" | "events")
  })
}

// Whether a `while` goes on until the program is told to stop.
pub fn suggests_running(condition: Expression) -> Bool {
  words_in(condition).any(word => word is "running" | "quit" | "shutdown")
}

// Whether a `while` goes on for as long as a queue has anything in it.
pub fn suggests_draining(condition: Expression) -> Bool {
  condition is :negation(inner) and words_in(inner).has("empty") or words_in(condition).has("qsize")
}

// Whether a `for` goes through `itertools.count()` or `itertools.cycle(…)`.
pub fn suggests_endless(source: Expression) -> Bool {
  source is :call(_, :variable(_, name) | :attribute(_, _, name), _) and name is "count" | "cycle"
}

fn words_in(expression: Expression) -> List<Text> {
  match expression {
    :variable(_, name) | :unbound(name) => split_name(name)
    :attribute(_, owner, name) => words_in(owner) + split_name(name)
    :call(_, callee, arguments) => {
      words_in(callee) + arguments.flat_map(argument => words_in(argument.value))
    }
    :index(_, a, b) | :bind(a, b) | :both(a, b) | :comparison(_, a, b) => words_in(a) + words_in(b)
    :tuple(_, parts) => parts.flat_map(each => words_in(each))
    :negation(inner) => words_in(inner)
    else => []
  }
}

fn split_name(name: Str) -> List<Text> {
  var spaced = "", follows_lower_case = false
  for char in name.chars {
    if char is 'A'..='Z' and follows_lower_case { spaced.push(' ') }
    spaced.push_char(if char is 'a'..='z' | 'A'..='Z' { char.lower_ascii() } else { ' ' })
    follows_lower_case = char is 'a'..='z'
  }

  spaced.words().map(word => copy word)
}

expect split_name("newVisitor_PIR2") == ["new", "visitor", "pir"]
expect suggests_visitor(:unbound("find_faces"))
expect not suggests_visitor(:unbound("surface"))
expect not suggests_visitor(:unbound("no_motion"))
