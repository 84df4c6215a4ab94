// Why the tallies of the parts add up to the tally of the whole run.
part of simulation

// Where the first `count` parts end.
spec fn end_of(parts: [Part], count: Int) -> Int {
  if 0 < count <= parts.size { parts[count - 1].end } else { 0 }
}

spec fn are_end_to_end(parts: [Part]) -> Bool {
  every at, part in parts { end_of(parts, at) == part.first <= part.end }
}

proof fn parts_add_up(run: Run, parts: [Part], tallies: [Tally], question: Question, count: Int) {
  require are_end_to_end(parts), tallies.size == parts.size, 0 <= count <= parts.size
  require every at, part in parts {
    tallies[at].count(question) == run.count(question, part.first, part.end)
  }

  claim tallies[..count].sum(tally => tally.count(question))
    == run.count(question, 0, end_of(parts, count))

  if count > 0 { parts_add_up(run, parts, tallies, question, count - 1) }
}
