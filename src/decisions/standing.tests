import ./samples { Story, foundry, giant, kernel, mei, on, span, startup, wei }

// Mei's standing as one of the startup's people.
fn Story.on_day(self, day: Str) -> Standing {
  at_company(@records(), Workday { project: kernel, person: mei, day: on(day) }, startup)
}

fn covered(employer: CompanyId, agreement_id: AgreementId) -> Standing {
  :covered(Cover { employer: :company(employer), agreement_id })
}

fn uncovered(employer: CompanyId, missing: CompanyId, reason: Reason) -> Standing {
  :uncovered(Gap { employer: :company(employer), missing_party: :company(missing), reason })
}

test "work needs an agreement and an approval, both on its day" {
  var story = Story {}
  id = story.sign(:company(startup), span("2021-01-01", "2024-01-01"))
  story.approve(id, wei)
  story.approve(id, mei, span("2020-01-01", "2022-01-01"))
  story.approve(id, mei, span("2023-01-01"))

  expect story.on_day("2020-12-31") == uncovered(startup, startup, :no_agreement)
  expect story.on_day(each("2021-01-01", "2021-12-31", "2023-12-31")) == covered(startup, id)
  expect story.on_day("2022-01-01") == uncovered(startup, startup, :not_approved)
  expect story.on_day("2024-01-01") == uncovered(startup, startup, :no_agreement)
}

test "an agreement is for one project" {
  var story = Story {}
  story.approve(story.sign(:company(startup)), mei)
  elsewhere = Workday { project: ProjectId(2), person: mei, day: on("2022-01-01") }
  expect at_company(story.records(), elsewhere, startup) is :uncovered(_)
}

test "an acquirer's agreement starts to cover on the day of the acquisition" {
  var story = Story {}
  story.sell(startup, to: foundry, day: "2022-01-01")
  id = story.sign(:company(foundry))
  story.approve(id, mei)

  expect story.on_day("2021-12-31") == uncovered(startup, foundry, :no_agreement)
  expect story.on_day("2022-01-01") == covered(foundry, id)
}

test "an agreement that says so reaches back through two acquisitions, as far as its start" {
  var story = Story {}
  story.sell(startup, to: foundry, day: "2022-01-01")
  story.sell(foundry, to: giant, day: "2024-01-01")
  id = story.sign(:company(giant), span("2021-01-01"), reaches_back: true)
  story.approve(id, mei)

  expect story.on_day("2020-12-31") == uncovered(startup, giant, :no_agreement)
  expect story.on_day("2021-01-01") == covered(startup, id)
  expect story.on_day("2023-01-01") == covered(foundry, id)
}

test "an agreement that was withdrawn by the day of the acquisition doesn't reach back" {
  var story = Story {}
  story.sell(startup, to: foundry, day: "2022-01-01")
  id = story.sign(:company(foundry), span("2020-01-01", "2022-01-01"), reaches_back: true)
  story.approve(id, mei)

  expect story.on_day("2021-01-01") == uncovered(startup, foundry, :no_agreement)
}

test "an agreement for earlier work alone reaches back if it's signed from the acquisition on" {
  var story = Story {}
  story.sell(startup, to: foundry, day: "2022-01-01")
  id = story.sign(:company(foundry), span("2020-01-01", "2021-06-01"), reaches_back: true)
  story.approve(id, mei)

  story.agreements[0].signed_on = on("2021-12-31")
  expect story.on_day("2021-05-31") == uncovered(startup, foundry, :no_agreement)

  story.agreements[0].signed_on = on("2022-01-01")
  expect story.on_day("2021-05-31") == covered(startup, id)
  expect story.on_day("2021-06-01") == uncovered(startup, foundry, :no_agreement)

  story.agreements[0].covers_before_acquisition = false
  expect story.on_day("2021-05-31") == uncovered(startup, foundry, :no_agreement)
}

test "an acquired company's agreement keeps its earlier work, and later work only if it says so" {
  var story = Story {}
  story.sell(startup, to: foundry, day: "2022-01-01")
  survives = each(false, true)
  id = story.sign(:company(startup), survives: survives)
  story.approve(id, mei)

  expect story.on_day("2021-12-31") == covered(startup, id)
  expect story.on_day("2022-01-01")
    == if survives { covered(foundry, id) } else { uncovered(foundry, foundry, :no_agreement) }
}

test "a person's own agreement covers their own work, and not their employer's" {
  var story = Story {}
  id = story.sign(:person(mei))
  workday = Workday { project: kernel, person: mei, day: on("2022-01-01") }

  expect as_independent(story.records(), workday)
    == :covered(Cover { employer: :person(mei), agreement_id: id })
  expect as_independent(story.records(), Workday { ..workday, person: wei }) is :uncovered(_)
  expect story.on_day("2022-01-01") == uncovered(startup, startup, :no_agreement)
}
