// Which rules mark a priority. All of this is worked out when the caller's program is built.

part of priorities

// An eight-bit priority. The condition is always true, and is only here to carry the mark.
pub type Priority = u8 where it <= 0xff, "priority"

fn is_mark(rule: Rule) -> Bool {
  rule.message is some(message) and message.equals_no_case_ascii("priority")
}

const has_mark<W: wrapper of Config>: Bool = W.facts.rules.any(is_mark)

// For each of a record's fields, whether the record's own `where` marks it.
const marked_fields<R: record of Config>: [Bool] = find_marked_fields<R>()

fn find_marked_fields<R: record of Config>() -> List<Bool> {
  marks = R.facts.rules.filter(is_mark)
  var marked = List<Bool>()
  for part in R {
    marked.push(marks.any(mark => mark.range?.part == part.name))
  }

  marked
}
