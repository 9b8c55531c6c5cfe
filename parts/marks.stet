// Which rules mark a priority. All of this is worked out when the caller's program is built.

part of priorities

// An eight-bit priority. The condition is always true, and is only here to carry the mark.
pub type Priority = u8 where it <= 0xff, "priority"

fn is_mark(rule: Rule) -> Bool {
  rule.message is some(message) and message.equals_no_case_ascii("priority")
}

// Whether a refined or distinct type's own `where` marks it.
const has_mark<W: wrapper of Config>: Bool = find_mark<W>()

fn find_mark<W: wrapper of Config>() -> Bool fails Refused {
  is_marked = W.facts.rules.any(is_mark)
  for _<F> in W {
    if is_marked and not F.can_be_marked { fail not_a_byte(W.facts.name) }
  }

  is_marked
}

fn wraps_markable<W: wrapper of Config>() -> Bool {
  var can_be_marked = false
  for _<F> in W { can_be_marked = F.can_be_marked }
  can_be_marked
}

// For each of a record's fields, whether the record's own `where` marks it.
const marked_fields<R: record of Config>: [Bool] = find_marked_fields<R>()

fn find_marked_fields<R: record of Config>() -> List<Bool> fails Refused {
  // The truncated record would have a skipped field's default in place of its value.
  if R.facts.skipped.first() is some(name) {
    fail Refused {
      message: "{R.facts.name} skips {name}, whose value would be lost. Say that its type is Opaque.",
    }
  }

  marked_names = R.facts.rules.filter(is_mark).map(mark => {
    range = mark.range else fail Refused {
      message: "In {R.facts.name}, the priority rule `{mark.source}` has to be a range for one field.",
    }

    range.part
  })

  var marked = List<Bool>()
  for part<F> in R {
    is_marked = marked_names.has(part.name)
    if is_marked and not F.can_be_marked { fail not_a_byte("{R.facts.name}.{part.name}") }
    marked.push(is_marked)
  }

  marked
}

// If such a mark were ignored, the designer would take an unchecked priority for a safe one.
fn not_a_byte(name: Str) -> Refused {
  Refused {
    message: "{name} is marked as a priority, so it has to be a u8, or a collection of them.",
  }
}
