import ../testing/candidates { StudyNumber, linked_studies }

// Reads studies such as "a<bc b c", in which a has to come before b and c.
fn studies_in(text: Str) -> List<Candidate> {
  text.words().list().map(word => {
    (id, spoilers) = word.cut('<')
    Candidate { id, spoilers: (spoilers else "").bytes.map(letter => "{Char(letter)}") }
  })
}

fn ids(studies: [Candidate]) -> Text { studies.map(study => study.id).join("") }

fn order_of(text: Str) -> Text { ids(sensitive_first(studies_in(text)).order) }
fn loops_in(text: Str) -> List<Text> { loops(studies_in(text)).map(ids) }

expect order_of("") == ""
expect order_of("a b c") == "abc"
expect order_of("a b<a c<b") == "cba"
expect order_of("a b<z c<a") == "bca"
expect order_of("a<b b<ac c d") == "d"

expect loops_in("a<bc b<c c").is_empty()
expect loops_in("a<b b<ac c") == ["ab"]
expect loops_in("a<b b<c c<a d<a") == ["abc"]
expect loops_in("a<bc b<ac c<ab") == ["ab", "ac", "bc"]

// A slow and plain way to tell whether a chain of links leads from one study to another.
fn leads_to(studies: [Candidate], from: Candidate, to: Candidate, max_steps: Int = 4) -> Bool {
  from.id == to.id
    or (max_steps > 0
      and studies.any(
        next => from.spoilers.has(next.id) and leads_to(studies, next, to, max_steps - 1)
      ))
}

test "the loops show just the links that lead back to where they began" (
  links: List<(StudyNumber, StudyNumber)>,
) {
  studies = linked_studies(links[..min(links.size, 9)])
  var shown = Set<(Text, Text)>()
  for members in loops(studies) {
    expect Set.of(members.map(member => member.id)).size == members.size
    for i, member in members { shown.add((member.id, members[(i + 1) % members.size].id)) }
  }

  for first in studies {
    for second in studies {
      is_on_a_loop = first.spoilers.has(second.id) and leads_to(studies, second, first)
      expect shown.has((first.id, second.id)) == is_on_a_loop
    }
  }

  expect sensitive_first(studies).stuck.is_empty() == shown.is_empty()
}

test "a full shortlist in which each spoils all the rest has a loop for each pair" {
  names = List.filled_by(30, n => "{n}")
  found = loops(names.map(id => Candidate { id, spoilers: names.filter(other => other != id) }))
  expect found.size == 30 * 29 / 2 and found.all(members => members.size == 2)
}
