import ./samples { foundry, giant, on, startup }

fn two_sales() -> Acquisitions {
  sales = [
    Acquisition { company_id: foundry, acquirer_id: giant, acquired_on: on("2024-01-01") },
    Acquisition { company_id: startup, acquirer_id: foundry, acquired_on: on("2022-01-01") },
  ]

  Map.of(sales, sale => (sale.company_id, sale))
}

expect lineage(two_sales(), giant) == [Tenure { owner: giant, since: none, until: none }]
expect lineage(two_sales(), startup).map(tenure => tenure.owner) == [startup, foundry, giant]

test "a company changes hands on the day of each acquisition" {
  tenures = lineage(two_sales(), startup)
  expect owner_on(tenures, on("2021-12-31")) == startup
  expect owner_on(tenures, on("2022-01-01")) == foundry
  expect owner_on(tenures, on("2023-12-31")) == foundry
  expect owner_on(tenures, on("2024-01-01")) == giant
}
