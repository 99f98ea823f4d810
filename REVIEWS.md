# Reviews

## 2027-01-07, of 96bc766

One bug, which takes a very large release. No decision was found that the documented rules forbid.

### What was tried
All of it ran on the server and Postgres.
- The first and last days of approvals and acquisitions, dates from year 0 to 10000, about 50 odd references and addresses, and malformed bodies and queries.
- A stranger, another company's signer, and idempotency keys that were repeated, reused and sent eight at once.
- 14,000 requests to change a reference, from 16 clients beside 16,000 reports, a release's batches sent in parallel, and a second copy of the server killed 20 times during rebases and sign-offs. Nothing was lost or half done.
- 600,000 contributions, releases of 50,000 to 600,000, 1,100 signed-off releases of 50,000, and 300,000 people's own agreements.

### Bug
**1. A cleared release of 600,000 references can't be signed off.**
- **Input.** A project has 600,000 cleared contributions, which were loaded by SQL. Each has a reference of 40 characters, and two authors like `engineer1234@foundry.example.cn`. Add them all to a draft, in batches of 1,500, and send `POST /releases/:id/sign-off`.
- **Right answer.** 204, with the evidence kept. README.md says that a sign-off has the report's limits, of 2 minutes and 2 GiB, and names no other. This release's report is within them: it gave 200 in 5 s, with 270 MB.
- **What happened.** 500, `{"error":"it failed"}`, after about 5 s, and the same on a retry. The log says "its values are over 256 MB". The release stays a draft, and nothing is lost. With 590,000 references, it was signed off and read back. The ticket asked for 50,000, so this is only likely to hit a release that lists a large project's whole history.

### For the owner to decide
Each of these was seen, and follows the rules as they're written. The first four could let work ship, or stay shipped, without permission.

1. **Undoing a mistaken change of reference doesn't undo it in drafts.** v2 has only `f6`, which nobody has recorded, so its sign-off gets 409. A coordinator changes the unrelated, cleared `a1` to `f6` by mistake, and then back to `a1`. v2 now has only `a1`, and its sign-off gets 204. `f6` was never checked, and nothing shows that it left the release. A draft that had both loses `f6` in the same way.
2. **A rebase can hide a withdrawal from a signed-off release** (NOTES.md, question 1). v1 is signed off with `a1`, which then becomes `f6`. v1 is listed as affected, with `a1` unrecorded, and that entry stays just the same when a backdated withdrawal uncovers the work. If other, cleared work is then recorded as `a1`, v1 leaves the list, though what it shipped is uncovered.
3. **An owner's withdrawal can get 204 and leave the person's later work cleared.** Foundry owns Startup, whose agreement survives the sale. In each case, Foundry's signer ends Mei's approval in 2022, and her work of 2023 is cleared, with no warning:
   - Startup had already added a second entry for her, from 2023.
   - The entry that was ended is on Foundry's own list, and she's on Startup's too.
   - A coordinator deletes the acquisition, Startup's signer approves her again, and the acquisition is recorded again.
4. **A sign-off can succeed after a withdrawal has been answered.** A backdated withdrawal got 204 during the sign-off of 50,000 references. The sign-off then got 204 too, with all 50,000 uncovered. The release was listed as affected, but the reply doesn't say so.
5. **Revoking account 1's token gets 204, and ADMIN_TOKEN still works.** Someone who is dealing with a leak could take it as done.
6. **A program that writes SQL can add a false sign-off.** One with empty evidence, in the admin's name, was accepted for an uncovered release, and a sign-off can never be removed.
7. **The list of affected releases only gets slower.** It has no filter, and a signed-off release stays for good. With releases of 50,000, it took 5 s for 110, 15 s for 365 and 44 s for 1,100. At that rate it would reach its 2 minutes at about 3,000. Like the reports, it also has a limit of 30 s of processor time, which README.md leaves out.

Two more gaps were seen that the owner has already settled: a company can't be sold twice, and a signer can confirm a new address that overlaps the old job by a day.
