// Reads the rows that bear on some contributions. No verdict is stored, so none can go stale.
import server/db { Tx }
import ./access { Reviewer }
import ./agreements { SavedAgreement }
import ./email { Email }
import ./ids { ProjectId }
import ./ownership { Acquisition }
import ./records { Address, Approval, Employment, Records }

// Returns all that's recorded about these authors, and about the project's agreements.
pub fn load(by: Reviewer, edit tx: Tx, project: ProjectId, authors: [Email]) -> Records {
  addresses =
    tx.all<Address>("select * from {by.addresses()} where email = any({authors}) order by id")
  people = addresses.map(address => address.person_id)
  employments = tx.all<Employment>(
    "select * from {by.employments()} where person_id = any({people}) order by id"
  )

  signed = tx.all<SavedAgreement>(
    "select * from {by.agreements()} where project_id = {project} order by id"
  )
  approvals = tx.all<Approval>("""
    select approval.* from {by.approvals()} join {by.agreements()} on agreement.id = agreement_id
    where project_id = {project} and approval.person_id = any({people})
    """)

  acquisitions = tx.all<Acquisition>("select * from {access.acquisitions()}")
  Records(acquisitions, signed.map(saved => saved.terms()), approvals, employments, addresses)
}
