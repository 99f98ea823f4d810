// Which company owned which, and when.
import json { Json }
import sql { Row }
import time { Date }
import ../ids { CompanyId }

// From `acquired_on`, the company is part of its acquirer.
pub data Acquisition is Json, Row {
  company_id: CompanyId,
  acquirer_id: CompanyId,
  acquired_on: Date,
}

// Each is kept under the company that was acquired, which can only happen once.
pub type Acquisitions = Map<CompanyId, Acquisition>

// The time for which `owner` owned a company, starting with the company itself.
pub data Tenure {
  owner: CompanyId,
  since: Date?,  // The day that it bought the owner before it, or none for the company itself.
  until: Date?,  // The day that it was bought in turn, or none if it hasn't been.
}

// The tenures start with the company, follow each acquisition, and end with an owner that nobody
// has bought.
pub spec fn is_lineage(tenures: [Tenure], acquisitions: Acquisitions, company: CompanyId) -> Bool {
  tenures.size > 0
    and tenures[0].owner == company
    and tenures[0].since is none
    and (every at in 1..tenures.size { is_sale(acquisitions, tenures[at - 1], tenures[at]) })
    and tenures[tenures.size - 1].until is none
    and not acquisitions.has(tenures[tenures.size - 1].owner)
}

pub spec fn is_sale(acquisitions: Acquisitions, seller: Tenure, buyer: Tenure) -> Bool {
  acquisitions.get(seller.owner) is some(sale)
    and seller.until == sale.acquired_on
    and buyer.since == sale.acquired_on
    and buyer.owner == sale.acquirer_id
}

// No two tenures share a day.
pub spec fn is_in_order(tenures: [Tenure]) -> Bool {
  every later in 0..tenures.size {
    every earlier in 0..later {
      tenures[earlier].until is some(sold_on)
        and tenures[later].since is some(bought_on)
        and sold_on <= bought_on
    }
  }
}

pub spec fn is_held_on(tenure: Tenure, day: Date) -> Bool {
  (if tenure.since is some(bought_on) { bought_on <= day })
    and (if tenure.until is some(sold_on) { day < sold_on })
}

pub spec fn holder_on(tenures: [Tenure], day: Date) -> CompanyId? {
  tenures.first_where(tenure => is_held_on(tenure, day))?.owner
}

// Returns the company's owners, from itself to the one that owns it today.
pub fn lineage(acquisitions: Acquisitions, company: CompanyId) -> List<Tenure> {
  claim is_lineage(result, acquisitions, company)
  claim is_in_order(result)

  var tenures: List<Tenure> = [Tenure { owner: company, since: none, until: none }]
  while acquisitions.get(tenures[tenures.size - 1].owner) is some(sale) {
    // Each owner so far bought the one before it.
    invariant every at in 1..tenures.size { is_sale(acquisitions, tenures[at - 1], tenures[at]) }

    edit seller = tenures[tenures.size - 1]

    // This rules out a circle too.
    if seller.since is some(bought_on) and sale.acquired_on <= bought_on {
      panic("the database refuses an acquisition by a company that was already acquired")
    }

    seller.until = sale.acquired_on
    tenures.push(Tenure { owner: sale.acquirer_id, since: sale.acquired_on, until: none })
  }

  tenures
}

// Returns the company that a lineage's first company was part of on that day.
pub fn owner_on(tenures: [Tenure], day: Date) -> CompanyId {
  proved require tenures.size > 0 and tenures[0].since is none
  proved require every at in 1..tenures.size { tenures[at].since == tenures[at - 1].until }
  claim holder_on(tenures, day) == result

  tenure = tenures.first_where(tenure => not (tenure.until is some(sold_on) and sold_on <= day))
    else panic("a lineage's last tenure has no end")

  tenure.owner
}
