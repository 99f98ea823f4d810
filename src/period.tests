import ./decisions/samples { on }

test "a period has its first day, and not the day of its end" {
  march = Period { starts_on: on("2024-03-01"), ends_before: on("2024-04-01") }
  expect not march.has(on("2024-02-29")) and march.has(on("2024-03-01"))
  expect march.has(on("2024-03-31")) and not march.has(on("2024-04-01"))
}

expect Period { starts_on: on("2024-03-01") }.has(on("9999-12-31"))

test "a period that ends as it starts has no days" (start: Date, day: Date) {
  expect not Period { starts_on: start, ends_before: start }.has(day)
}
