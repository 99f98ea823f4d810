# Reviews

## 2027-01-07, of 96bc766

One bug, which takes a very large release. No decision was found that the documented rules forbid.

### What was tried
All of it ran on the server and Postgres.
- The first and last days of approvals and acquisitions, dates from year 0 to 10000, about 50 odd references and addresses, and malformed bodies and queries.
- A stranger, another company's signer, and idempotency keys that were repeated, reused and sent eight at once.
- 14,000 requests to change a reference, from 16 clients beside 16,000 reports, a release's batches sent in parallel, and a second copy of the server killed 20 times during rebases and sign-offs. Nothing was lost or half done.
- 600,000 contributions, releases of 50,000 to 600,000, 1,100 signed-off releases of 50,000, and 300,000 people's own agreements.

### Bug
**1. A cleared release of 600,000 references can't be signed off.**
- **Input.** A project has 600,000 cleared contributions, which were loaded by SQL. Each has a reference of 40 characters, and two authors like `engineer1234@foundry.example.cn`. Add them all to a draft, in batches of 1,500, and send `POST /releases/:id/sign-off`.
- **Right answer.** 204, with the evidence kept. README.md says that a sign-off has the report's limits, of 2 minutes and 2 GiB, and names no other. This release's report is within them: it gave 200 in 5 s, with 270 MB.
- **What happened.** 500, `{"error":"it failed"}`, after about 5 s, and the same on a retry. The log says "its values are over 256 MB". The release stays a draft, and nothing is lost. With 590,000 references, it was signed off and read back. The ticket asked for 50,000, so this is only likely to hit a release that lists a large project's whole history.

### For the owner to decide
Each of these was seen, and follows the rules as they're written. The first four could let work ship, or stay shipped, without permission.

1. **Undoing a mistaken change of reference doesn't undo it in drafts.** v2 has only `f6`, which nobody has recorded, so its sign-off gets 409. A coordinator changes the unrelated, cleared `a1` to `f6` by mistake, and then back to `a1`. v2 now has only `a1`, and its sign-off gets 204. `f6` was never checked, and nothing shows that it left the release. A draft that had both loses `f6` in the same way.
2. **A rebase can hide a withdrawal from a signed-off release** (NOTES.md, question 1). v1 is signed off with `a1`, which then becomes `f6`. v1 is listed as affected, with `a1` unrecorded, and that entry stays just the same when a backdated withdrawal uncovers the work. If other, cleared work is then recorded as `a1`, v1 leaves the list, though what it shipped is uncovered.
3. **An owner's withdrawal can get 204 and leave the person's later work cleared.** Foundry owns Startup, whose agreement survives the sale. In each case, Foundry's signer ends Mei's approval in 2022, and her work of 2023 is cleared, with no warning:
   - Startup had already added a second entry for her, from 2023.
   - The entry that was ended is on Foundry's own list, and she's on Startup's too.
   - A coordinator deletes the acquisition, Startup's signer approves her again, and the acquisition is recorded again.
4. **A sign-off can succeed after a withdrawal has been answered.** A backdated withdrawal got 204 during the sign-off of 50,000 references. The sign-off then got 204 too, with all 50,000 uncovered. The release was listed as affected, but the reply doesn't say so.
5. **Revoking account 1's token gets 204, and ADMIN_TOKEN still works.** Someone who is dealing with a leak could take it as done.
6. **A program that writes SQL can add a false sign-off.** One with empty evidence, in the admin's name, was accepted for an uncovered release, and a sign-off can never be removed.
7. **The list of affected releases only gets slower.** It has no filter, and a signed-off release stays for good. With releases of 50,000, it took 5 s for 110, 15 s for 365 and 44 s for 1,100. At that rate it would reach its 2 minutes at about 3,000. Like the reports, it also has a limit of 30 s of processor time, which README.md leaves out.

Two more gaps were seen that the owner has already settled: a company can't be sold twice, and a signer can confirm a new address that overlaps the old job by a day.

## 2027-01-07, a second review, of eb9ab9e

One bug, in how long a large project's report takes. No wrong decision or lost data was found. The code hasn't changed since the review above, so its bug and its seven points are still open.

### What was tried
All of it ran on the server and Postgres 15, and is what the review above doesn't list.
- The same report many times over, alone and 16 at once, in a database with one project and with hundreds. Reports and affected releases with up to 2 million contributions.
- People, histories, approvals, withdrawals, acquisitions and contributions, sent by 32 clients at once. Every paged list was then read in pages of 1, 7 and 500.
- 24 sign-offs of 50,000 references at once. One while its own references were being rebased, and one while other releases were being made, signed off and deleted.
- Cutting the database's connections 3,362 times, while 300 releases were made, rebased and signed off, with retries by idempotency key. Nothing was lost or doubled.
- Upgrading a database that was written by 7deef61, and restoring a dump. The report, the evidence and the rules that were tried all held.
- Misspelled fields, empty filters, a second agreement after a withdrawal, and revoking a token that's in use.

### Bug
**1. A project's report that takes 0.3 s sometimes takes from 17 s to over 2 minutes, and can hold up other projects' sign-offs.**
- **Input.** Project 1 has agreements with 200 companies, each with 100 approved employees, and with 2,000 independent authors. It has 200,000 contributions, each by one of those 22,000 people in turn. There are 100 other projects, with one agreement each. Record all of that through the routes, and wait a minute, or load it by SQL and run `vacuum analyze`. Then send `GET /projects/1/report` eight times in a row, on one connection.
- **Right answer.** Each takes about as long as the others, since no record changes. README.md gives about 6 s for 200,000 contributions, and has the limit of 2 minutes as a concern for projects of over a million.
- **What happened.** The sixth took 17 s, and the others 0.3 s. It happened again after a restart, and now and then on a later request.
  - With four clients doing that at once, each one's sixth took about 55 s, and over 90 s in another run. Meanwhile, signing off a release of one reference, in another project, took 45 s.
  - With 40,000 employees and 8,000 independent authors, the sixth took 102 s. With 500 other projects and two clients, both got 504 after 2 minutes, `{"error":"the request took too long"}`. A retry took 0.5 s.
  - It depends on the mix of records. It wasn't seen with a single project, as in test/large.py, and with 12,000 independent authors the sixth took only 2.4 s. The time was spent in Postgres, reading approvals.

### For the owner to decide
Each of these was seen, and breaks no written rule. The first two could let work ship without permission.

1. **An owner's withdrawal doesn't reach a second agreement.** Foundry's signer withdraws Mei under Startup's agreement. Startup signs again with the same project, with `survives_acquisition`, and a coordinator records that. Startup's signer then gets 201 for approving her under it, and her later work is cleared, with Foundry shown as its employer.
2. **An empty search finds everything.** `GET /people?email=` lists people as if there were no filter, though `?email=%20` gets 400. So does `?reference=`, for contributions. A script that looks up a blank address, and approves the first result, would approve the wrong person.
3. **Revoking a token doesn't stop a sign-off that's under way.** The revocation got 204, and the token's next request 401. Its waiting sign-off then got 204, which is final. The bug above can keep one waiting for most of a minute.
4. **Deleting a mistaken acquisition leaves its signer's withdrawals.** A company is wrongly recorded as buying Startup, and its signer ends Mei's approval on its first day. Deleting the acquisition gets 204, with no warning, and her work stays uncovered.
5. **`GET /healthz` gives 200 while the database can't be reached,** and reports get 503.
