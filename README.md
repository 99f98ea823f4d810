# Contributions and Employer Agreements

An HTTP service on Postgres that decides which agreement covered each open source contribution. Coordinators record who held which address, who worked where, which company bought which, and what was signed. Companies' signers keep lists of approved authors. Release managers get each project's contributions as **cleared**, **uncovered** or **ambiguous**, with the uncovered ones grouped by the party whose signature is missing. They sign off a release once all of it is cleared, and the service keeps the evidence.

## Running it

Build it with `stet build`, which writes tmp/main. It needs Postgres 14 or later, and creates its own tables.

    export ADMIN_TOKEN=$(openssl rand -hex 16)
    kit/bin/with-database tmp/main &

That starts a development database, unless DATABASE_URL names one. HOST and PORT default to 127.0.0.1 and 8080, and HOSTS lists the names that it answers to. ADMIN_TOKEN signs in as account 1, and is its only token. A request to replace or revoke it gets 409 (`token_is_setting`). To end it, change the setting and restart.

Once it's ready, this records one contribution in an empty database, and clears it:

    api() { curl -sS "127.0.0.1:8080$2" -H "Authorization: Bearer $1" ${3:+--json} ${3:+"$3"}; echo; }
    account() {
      id=$(api $ADMIN_TOKEN /accounts "$1" | jq .id)
      api $ADMIN_TOKEN /accounts/$id/token '{}' | jq -r .token
    }

    cora=$(account '{"name": "Cora", "role": "coordinator"}')
    api $cora /projects '{"name": "Linux"}'
    api $cora /companies '{"name": "Foundry"}'
    api $cora /people '{"name": "Mei"}'
    api $cora /people/1/addresses '{"email": "mei@foundry.example", "period": {"starts_on": "2020-01-01"}}'
    api $cora /people/1/employments '{"kind": "employee", "company_id": 1, "period": {"starts_on": "2020-01-01"}}'
    api $cora /projects/1/agreements '{"party": {"company": 1}, "signed_on": "2021-01-01"}'
    api $cora /projects/1/contributions '{"reference": "9fceb02", "written_on": "2022-06-01", "authors": ["mei@foundry.example"]}'
    api $cora /projects/1/report    # uncovered: Foundry hasn't approved Mei

    sam=$(account '{"name": "Sam", "role": "signer", "company_id": 1}')
    api $sam /agreements/1/approvals '{"person_id": 1, "period": {"starts_on": "2021-01-01"}}'
    api $cora /projects/1/report    # cleared

## How it decides

For each coauthor, it finds who held the address on the writing date, and who employed them that day. Work for a company is covered if the company, or an owner of it, has an agreement with the project for that day, and has approved the author for that day. An independent author only needs an agreement of their own. An agreement reaches across an acquisition only by one of its clauses:

- `covers_before_acquisition`: it covers work done at a company before the party bought that company. The agreement has to give a `period`, or it's refused with 400, and only days in that period are covered.
- `survives_acquisition`: it goes on covering the party's people after the party is bought.

A company can be sold only once. Record a unit that's sold on as a new company.

| An author's `status` | Meaning |
|-|-|
| `covered` | Each of their `standings` names an `employer` and the `agreement_id` |
| `uncovered` | A standing names the `missing_party`, and a `reason`: `no_agreement` or `not_approved` |
| `unknown_address`, `shared_address` | Nobody held the address that day, or several people did |
| `unknown_employer`, `several_employers` | No employment is recorded for that day, or there are several employers and not all of them cover the author |

A contribution is cleared if every author is covered, uncovered if any is uncovered, and otherwise ambiguous. Decisions are made afresh on each request, so they follow the records. NOTES.md has the finer points.

## Routes

Send `Authorization: Bearer TOKEN`. A `period` is `{"starts_on": DATE, "ends_before": DATE}`. Its end is optional, and is the first day left out. A `party` is `{"company": ID}` or `{"person": ID}`. A POST that adds a record returns its `id`, and is safe to repeat with an `Idempotency-Key` header. Lists return `items`, and a `next` to pass as `?after=`. Fields marked ? are optional. A name or a reference has at most 200 characters.

Each `PUT …/end` takes `ends_before`, and refuses with 409 a day that's later than the record's present end. To correct or prolong an agreement, an employment or an address on purpose, add `"extend": true`. An approval can never be made longer, so add a new one.

| Who | Route | Fields |
|-|-|-|
| admin | `GET`, `POST /accounts` | `name`, `role` (`admin`, `coordinator`, `release_manager` or `signer`), and a signer's `company_id` |
| | `POST`, `DELETE /accounts/:id/token` | |
| coordinator | `POST /projects`, `/companies`, `/people` | `name` |
| | `POST /acquisitions` | `company_id`, `acquirer_id`, `acquired_on` |
| | `PUT /acquisitions/:id/date` | `acquired_on`, a day on which it could be recorded. Approvals stay as they are |
| | `POST /people/:id/addresses` | `email`, `period` |
| | `POST /people/:id/employments` | `kind` (`employee`, `contractor` or `independent`), `company_id` unless independent, `period` |
| | `POST /projects/:id/agreements` | `party`, `signed_on`, `period`? (by default, from the signing on, but needed with `covers_before_acquisition`), and the two clauses? (by default, false) |
| | `POST /projects/:id/contributions` | `reference`, `written_on`, `authors` (a list of addresses) |
| | `PUT /contributions/:id/reference` | `reference` |
| | `PUT /addresses/:id/end`, `/employments/:id/end`, `/agreements/:id/end` | `ends_before`, `extend`? |
| | `DELETE /acquisitions/:id`, `/addresses/:id`, `/employments/:id`, `/contributions/:id` | |
| signer | `POST /agreements/:id/approvals` | `person_id`, `period` |
| | `PUT /approvals/:id/end` | `ends_before` |
| release manager | `POST /projects/:id/releases` | `name` |
| | `POST /releases/:id/references` | `add`?, `remove`? (lists of references) |
| | `POST /releases/:id/sign-off`, `DELETE /releases/:id` | |
| coordinator, release manager | `GET /projects/:id/report` | `written_from`?, `written_before`? |
| | `GET /projects/:id/releases`, `/projects/:id/affected-releases` | |
| | `GET /releases/:id/report`, `/releases/:id/sign-off` | |
| | `GET /projects/:id/contributions` | `reference`? |
| | `GET /contributions/:id` (its decision), `/people/:id` (their history) | |
| those two, and a signer for their own companies | `GET /people` | `email`? |
| | `GET /agreements` | `project_id`? |
| | `GET /agreements/:id/approvals` | |
| any account | `GET /projects`, `/companies`, `/acquisitions` | |
| anyone | `GET /healthz` | |

Once an owner's signer has ended a person's approval under an agreement, signers of the companies below that owner get 403 if they try to approve that person under it, whoever moves the end afterward. That owner and higher ones still can. The bar lasts while the company is recorded as an owner.

Take care with these, which could let work ship without permission:
- **A withdrawal ends just one entry.** The person's other approvals, on that list or another, still clear their work, so end each of them.
- **An owner's bar holds under just that agreement.** The company below can still approve the person under another one, even with the same project.
- **An empty search value means no filter.** `GET /people?email=` lists everyone whom the caller may see, and an empty `?reference=` all of the project's contributions.

`DELETE /acquisitions/:id` is refused with 409 while an approval rests on it: one that has at least a day, and that a signer of the acquirer or a higher owner gave under an agreement of the acquired company or one below it. The refusal names the first twenty. Once a signer has ended each on its first day, the deletion goes through.

A report has the lists `cleared`, `uncovered` and `ambiguous`, and `missing_signatures`, whose entries have a `party`, its `name` and `contribution_ids`. It's one reply, about one moment. For 200,000 contributions it took about 6 s and 350 MB, and for a million 30 s and 1.2 GB. It's stopped at 2 minutes, 30 s of processor time or 2 GiB, so ask for a larger project's by dates. Several reports of that size at once can delay other requests by seconds.

## Releases

A release is a set of references, and its `status` is `draft` until it's `signed_off`. A request has at most 64 KiB, so send a large release in batches, of about 1,500 commit hashes. A reference that's in both `add` and `remove`, or that a contribution couldn't have, gets 400, and nothing of that request is applied.

Its report is the project's report for just its contributions, with a fourth list, `unrecorded`, of the references that have none. It follows today's records, even after sign-off. Lists of bare references are in code point order.

Signing off gets 409 if the release is empty (`empty_release`), or if any of it is uncovered, ambiguous or unrecorded (`not_cleared`, with how many of each). Otherwise `GET /releases/:id/sign-off` has `signed_off_by`, `signed_off_at` and the `cleared` decisions of that moment, for good. Changing the release, deleting it or signing it off again then gets 409 (`signed_off`).

**A release's evidence can have at most 268,435,358 bytes** of JSON, just under 256 MiB. That's about 590,000 commit hashes with two authors each, but the limit is on the bytes, and not on a count of references. A cleared release with more gets 409 (`too_large`) and stays a draft, so split it. A draft whose references would pass the limit with just 100 more bytes each gets that refusal without being decided, so even if it isn't cleared. That takes about 1.9 million commit hashes.

`affected-releases` has each signed-off release with a reference that isn't cleared today, oldest first: its `id`, `name`, and its `uncovered`, `ambiguous` and `unrecorded` references. Its `items` aren't paged, and are from one moment.

Reports, sign-offs and the affected releases have the project report's limits of time, processor time and memory. The affected releases can't be asked for in parts, and take longer with each sign-off. Any report also fails with 500 if the references or the addresses that it has to look up come to 256 MiB. In a project of 200,000 contributions, a release of 50,000 took about 2 s to report on, to sign off or to read back, and one of ten took 10 ms. Finding the affected ones among 110 releases of 50,000 took 7 s.

## After a rebase

`PUT /contributions/:id/reference` gives a contribution its new reference, and answers 204. It keeps its id, writing date and authors, and the old reference is free to be recorded again. A reference gets the same 400 or 409 (`reference_taken`) as when recording, except that the contribution's present one gets 204 and changes nothing.

Each of the project's drafts that has the old reference gets the new one in its place. With 110 drafts of 50,000, that took about 20 ms.

If a draft already has the new reference when the change is made, it keeps that reference until a release manager removes it. A later change away from it adds its new reference to that draft, and removes nothing. So correcting a mistake never drops work that nobody has checked. A correction can't be told from a second rebase, so **two real rebases can leave a reference to remove by hand,** which the draft's report lists as unrecorded.

**A signed-off release keeps the old reference,** and its evidence. In its report, and in the affected releases, each reference stands for the contribution that the evidence names, and shows today's decision on it. Only if that contribution has been deleted does the reference stand for the one that has it today. If none has it, or the same evidence already names that one, it's unrecorded. That holds for older sign-offs too, so the first start after an upgrade reads their evidence, which took 30 s for 110 releases of 50,000.

## Upgrading

An older database has no record of which references its drafts had first, so changes of reference from before the upgrade keep nothing. If it kept no withdrawals, only the last signer to end each approval is known, so only theirs counts as an owner's bar.

## What's proved, and what isn't

The proofs start from the records that a request has loaded. **Loading the right records, and saving the right ones, is only tested.**

**Proved,** of a decision:
- A contribution is cleared exactly when every coauthor was covered on its writing date. So nobody is cleared whose address or employer is unknown, or on a day outside their agreement or approval.
- An acquirer's agreement never covers work from before the acquisition, unless it has `covers_before_acquisition`.
- An owner isn't asked to sign twice. If it has signed with that clause since buying a company, it's never the missing party for work there on a day that both the agreement and the author's approval include.
- An approval that has ended covers no later work, though another approval still may. Setting or moving its end never changes whether earlier work is cleared, meaning work from before both the old end and the new one.
- An author is uncovered exactly when one person held the address, one party owned their work that day, and at least one of their jobs isn't covered. Each of the four doubts is shown exactly when it applies, and `person_ids` has just those who held the address.
- If one person held the address, each job that they had that day has one standing, whose `employer` is who owned the work then. A covered standing names an agreement that does cover the work. An uncovered one names the employer's present owner, or the independent author, and its `reason` is `not_approved` exactly when only an approval is lacking.
- A contribution's reference has no effect on the rest of its decision, so no reference can clear it. That a change of reference leaves its date and authors alone is only tested.

**Proved,** of reports and releases:
- In a report, each contribution's decision is in exactly one of the three lists, the one for its verdict.
- Each party whose signature is missing has one group, with just the contributions that wait for it, and the largest group is first. No uncovered contribution is left out of the groups, and no group is for a company that has been bought.
- A release's report follows the same rules, and `unrecorded` has just the references with no contribution. So each of a draft's references is in exactly one of the four lists, since the database lets only one of a project's contributions have it. For a signed-off release, that's only tested.
- A signed-off reference stands for just the contribution that "After a rebase" describes. Just those contributions are picked for its report, unchanged apart from having the references that were signed off. That the route picks them this way is only tested.
- The check for a sign-off passes exactly when the release isn't empty, each reference has a contribution, and all of their coauthors are covered. The evidence that it gives has the decision on each of those contributions, and no other. That the route makes this check, refuses a release that's too large or already signed off, and saves that evidence is only tested.
- A release counts as affected exactly when one of its references is uncovered, ambiguous or unrecorded, and each of its three lists has just the references of that kind. If a contribution in its evidence exists and isn't cleared, its reference is listed as uncovered or ambiguous, whatever any work is called today. That the route does this for every signed-off release, with all of its references and the ids in its evidence, is only tested.

**Proved,** of the routes:
- The two report routes, and `GET /contributions/:id`, reply with what was decided from the records that they loaded. That those records are all from one moment is only tested.
- The checks for a coordinator, a release manager and a signer each let in only that role. The one for reading all of the records lets in only the first two. Finding the caller's role and companies, and that each route uses the right check, is only tested.
- The transaction that saves a sign-off also reads the release's references, and only saves a sign-off that was made for exactly those.
- The check on a new end passes exactly when that's no earlier than the start, and no later than the present end unless an extension is both asked for and allowed. That each route makes this check, and allows no extension of an approval, is only tested.

**Where the proofs stop.** They don't see what the SQL does, or how a value is spelled in JSON. Nor do they promise that a request gets an answer. It can run into a limit of time or size, and it panics if acquisitions form a circle, which the database refuses, or if no name was loaded for a missing party.

**Checked at run time,** by the database, whichever route or program writes:
- An approval is only added or ended in the name of a signer of its agreement's company, or of a company that's recorded as its owner at the time. The service's own writes have to name the caller, but another program could name any such signer.
- Approvals and agreements are never deleted. Their terms never change, apart from the end, which can be moved but not removed. An approval never gains a day.
- Each company whose signer ends an approval is remembered. No later entry for that person and agreement is added in the name of a signer of a company below it.
- An acquisition isn't deleted while an approval rests on it. Another program could get around that by editing its companies, or by deleting two in a chain in one transaction.
- A sign-off is never changed or deleted, and nor is its release. No reference is added to that release or removed from it afterward, though a program that doesn't use serializable transactions could slip one in during the sign-off. The database doesn't check that a new sign-off's evidence is true, so another program could add a false one.
- A company is acquired once, acquisitions never form a circle, an author's approvals under one agreement never overlap, and no period ends before it starts.

**Only tested:**
- Saving and loading the right rows, and writing the reply. Generated histories are sent through the routes and the database, and every decision, list and group is compared with a slow model. So are the people that each signer sees, and each attempt to approve someone, end an approval or delete an acquisition, with the approvals that a refusal names.
- Loading a release's references and contributions, keeping its evidence, and going through all of the signed-off releases for the affected ones. Generated steps are compared with the model, for each report, sign-off and affected release.
- That a sign-off and the affected releases are each from one moment, and that a sign-off which races with a change, a deletion or another sign-off acts as if one came first.
- That a change of reference saves nothing else about the contribution, and that just its project's drafts follow. Within one project, the generated steps cover this too.
- That a draft keeps a reference which it had before a change gave it to a contribution, even one that's added while the change is under way.
- That a change of reference is saved whole or not at all, that no report shows it half done, and that one which races with a sign-off or another request acts as if one came first.
- That a release of 50,000 references is signed off while other work is being recorded, and that a small one is quick in a large project.
- Which agreement is named when several cover the work, a party's name, and that lists are in order of writing date. The same comparison covers these.
- The report's date filter, the spelling of addresses, and that a report shows one moment while others write.
- That a large report, a sign-off or the affected releases take about as long each time, beside many small projects.
- That a release whose evidence is too large is refused, and that one at the limit is signed off. The second takes minutes, so it's run by hand, after `stet build`: `PROGRAM=tmp/main PORT=8080 URL=http://127.0.0.1:8080 DATA=$(mktemp -d) kit/bin/with-database slow/largest_evidence.py`.
- That a report survives a pause while it's read, and that a dated record is quick to add or end, even beside 5,000 others of its kind.
- That a token stops working once it has been replaced or revoked.
- Finding a caller's role from their token, which roles each route takes, and which people, agreements and lists a signer sees.
- That no reply tells a signer where a former employee went, unless the new address was held before the old job ended. Ids count up across all companies, so a signer can estimate how many records the others have.
