import ../ids { PersonId }
import ./samples { Story, foundry, giant, kernel, mail, mei, on, startup, wei }

// Mei is covered. Wei and Fang need the startup to sign, and Jun needs to sign for himself. Nobody
// knows which of two companies Tao's work belongs to.
fn team() -> Records {
  (fang, jun, tao) = (PersonId(3), PersonId(4), PersonId(5))
  var story = Story {}
  story.approve(story.sign(:company(foundry)), mei)
  for (name, person) in [("mei", mei), ("wei", wei), ("fang", fang), ("jun", jun), ("tao", tao)] {
    story.assign(name, person)
  }

  story.employ(mei, foundry)
  story.employ(wei, startup)
  story.employ(fang, startup)
  story.employ(jun, none)
  story.employ(tao, foundry)
  story.employ(tao, giant)
  story.records()
}

fn written_by(names: Str, id: Int = 1) -> Contribution {
  Contribution {
    id: ContributionId(id),
    project_id: kernel,
    reference: "commit {id}",
    written_on: on("2022-01-01"),
    authors: names.words().map(name => mail(name)),
  }
}

expect decide(team(), written_by("mei")).verdict == :cleared
expect decide(team(), written_by(each("mei wei", "wei mei", "stranger wei"))).verdict == :uncovered
expect decide(team(), written_by(each("mei stranger", "tao mei", ""))).verdict == :ambiguous

test "a contribution is in one list, and once under each party that it waits for" {
  contributions = [
    written_by("mei", 1),
    written_by("wei fang jun", 2),
    written_by("tao", 3),
    written_by("tao wei", 4),
  ]

  lists = sort_out(team(), contributions)
  expect lists.cleared.map(decision => Int(decision.id)) == [1]
  expect lists.uncovered.map(decision => Int(decision.id)) == [2, 4]
  expect lists.ambiguous.map(decision => Int(decision.id)) == [3]

  groups = by_missing_party(lists.uncovered)
  expect groups.keys() == [:company(startup), :person(PersonId(4))]
  expect groups.values().map(group => group.map(id => Int(id))) == [[2, 4], [2]]
}
