import ./samples { Story, foundry, kernel, mail, mei, on, span, startup, wei }

fn Story.status_on(self, day: Str) -> Status {
  examine(@records(), kernel, mail("mei"), on(day)).status
}

// The foundry has approved Mei, and the startup has signed nothing.
fn approved_at_foundry() -> Story {
  var story = Story {}
  story.approve(story.sign(:company(foundry)), mei)
  story
}

test "the employer is the one on the writing date, and a gap in the history is a doubt" {
  var story = approved_at_foundry()
  story.assign("mei", mei)
  story.employ(mei, startup, span("2022-01-01", "2023-01-01"))
  story.employ(mei, foundry, span("2020-01-01", "2022-01-01"))

  expect story.status_on("2021-12-31") == :covered
  expect story.status_on("2022-01-01") == :uncovered
  expect story.status_on("2023-01-01") == :unknown_employer
}

test "an address means whoever held it that day" {
  var story = approved_at_foundry()
  story.employ(mei, foundry)
  story.employ(wei, foundry)
  story.assign("mei", mei, span("2021-01-01", "2022-06-01"))
  story.assign("mei", mei, span("2021-03-01", "2021-09-01"))
  story.assign("mei", wei, span("2022-01-01"))

  expect story.status_on("2020-12-31") == :unknown_address
  expect story.status_on(each("2021-01-01", "2021-06-01")) == :covered
  expect story.status_on("2022-01-01") == :shared_address
  expect story.status_on("2022-06-01") == :uncovered
}

test "with two employers, an author is in doubt until both cover them" {
  var story = approved_at_foundry()
  story.assign("mei", mei)
  story.employ(mei, foundry)
  story.employ(mei, each(some(startup), none))
  expect story.status_on("2022-01-01") == :several_employers

  story.approve(story.sign(:company(startup)), mei)
  _ = story.sign(:person(mei))
  expect story.status_on("2022-01-01") == :covered
}

test "two employers that have merged are one" {
  var story = Story {}
  story.assign("mei", mei)
  story.employ(mei, foundry)
  story.employ(mei, startup)
  story.sell(startup, to: foundry, day: "2022-01-01")

  expect story.status_on("2021-12-31") == :several_employers
  expect story.status_on("2022-01-01") == :uncovered
}
