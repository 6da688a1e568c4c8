import ./model { Job }
import ./samples { english, rules_of, word_set }

test "a flag is a lead if one of its rules forms another approved word" {
  leads = find(english(), word_set("query queries querying requery day daies"))
  expect leads.keys() is ["query"] and leads["query"].sorted() is ["G", "R", "S"]
}

test "the leads are those that trying every rule on every word finds" (job: Job) {
  (affixes, approved) = (rules_of(job.language.file()), job.plan().approved)
  var expected = Map<Text, List<Flag>>()
  for stem in approved {
    for flag, rules in affixes.groups {
      if rules.any(rule => rule.apply(stem) is some(word) and word != stem and approved.has(word)) {
        expected.get_or_insert(stem, []).push(flag)
      }
    }
  }

  leads = find(affixes, approved)
  expect leads.size == expected.size
  for stem, flags in expected { expect leads[stem].sorted() == flags.sorted() }
}
