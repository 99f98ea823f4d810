# Contributions and Employer Agreements

Many open source projects only accept work if the author's employer has signed an agreement with them. This HTTP service decides which agreement covered each contribution, as authors change employers and companies merge or withdraw their approval. It keeps its records in Postgres.

Coordinators record who held which email address, who worked where, which company bought which, and what was signed. Each company's signers keep lists of its approved authors. Release managers then get a report that lists each contribution as **cleared**, **uncovered** or **ambiguous**, and says whose signatures are missing. They sign off a release once all of it is cleared, and the service keeps the evidence.

[NOTES.md](NOTES.md) has the rules that must always hold, and the finer points that this page leaves out. The comment at the top of [src/main.stet](src/main.stet) maps out the code.

## Running it

You need Stet and Postgres 14 or later. These commands build the server, and start it on a development database. It creates its own tables.

```sh
stet build
export ADMIN_TOKEN=$(openssl rand -hex 16)
kit/bin/with-database tmp/main > server.log 2>&1 &
until curl -sf -o /dev/null 127.0.0.1:8080/healthz; do sleep 1; done
```

To use another database, set DATABASE_URL. HOST and PORT default to 127.0.0.1 and 8080, and HOSTS lists the names that the server answers to. ADMIN_TOKEN signs in as account 1, and is its only token. A request to replace or revoke it gets 409 (`token_is_setting`), so to end it, change the setting and restart.

### From a contribution to a signed-off release

This example needs curl, jq and an empty database. Run it in the same shell. The comment below each command is its answer.

The admin opens accounts for a coordinator and a release manager. The coordinator records that Mei works for Foundry, that Foundry has signed with Linux, and that she wrote a commit.

```sh
api() { curl -sS "127.0.0.1:8080$2" -H "Authorization: Bearer $1" ${3:+--json} ${3:+"$3"} | jq -c .; }
account() {
  id=$(api $ADMIN_TOKEN /accounts "$1" | jq .id)
  api $ADMIN_TOKEN /accounts/$id/token '{}' | jq -r .token
}

cora=$(account '{"name": "Cora", "role": "coordinator"}')
remy=$(account '{"name": "Remy", "role": "release_manager"}')
api $cora /projects '{"name": "Linux"}'
# {"id":1}
api $cora /companies '{"name": "Foundry"}'
# {"id":1}
api $cora /people '{"name": "Mei"}'
# {"id":1}
api $cora /people/1/addresses '{"email": "mei@foundry.example", "period": {"starts_on": "2020-01-01"}}'
# {"id":1}
api $cora /people/1/employments '{"kind": "employee", "company_id": 1, "period": {"starts_on": "2020-01-01"}}'
# {"id":1}
api $cora /projects/1/agreements '{"party": {"company": 1}, "signed_on": "2021-01-01"}'
# {"id":1}
api $cora /projects/1/contributions '{"reference": "9fceb02", "written_on": "2022-06-01", "authors": ["mei@foundry.example"]}'
# {"id":1}
```

The release manager puts the commit in a release. Foundry hasn't approved Mei, so her work is uncovered, and the sign-off is refused.

```sh
api $remy /projects/1/releases '{"name": "v1"}'
# {"id":1}
api $remy /releases/1/references '{"add": ["9fceb02"]}'
api $remy /projects/1/report | jq -c '.missing_signatures[], .uncovered[].authors[].standings[]'
# {"party":{"company":1},"name":"Foundry","contribution_ids":[1]}
# {"status":"uncovered","employer":{"company":1},"missing_party":{"company":1},"reason":"not_approved"}
api $remy /releases/1/sign-off '{}'
# {"error":"The release isn't cleared: 1 uncovered, 0 ambiguous and 0 unrecorded.","code":"not_cleared"}
```

Once Foundry's signer approves her, the release is signed off. Its evidence names the agreement that covered her.

```sh
sam=$(account '{"name": "Sam", "role": "signer", "company_id": 1}')
api $sam /agreements/1/approvals '{"person_id": 1, "period": {"starts_on": "2021-01-01"}}'
# {"id":1}
api $remy /releases/1/sign-off '{}'
api $remy /projects/1/releases | jq -c '.items[]'
# {"id":1,"name":"v1","status":"signed_off"}
api $remy /releases/1/sign-off | jq -c '.cleared[] | {reference, verdict}, .authors[].standings[]'
# {"reference":"9fceb02","verdict":"cleared"}
# {"status":"covered","employer":{"company":1},"agreement_id":1}
```

The two commands that show no answer get 204. To stop the server and its database, run `kill $!`.

## How it decides

For each coauthor, the service finds who held the address on the writing date, and who employed them that day. Work for a company is covered if the company, or an owner of it, has an agreement with the project for that day, and has approved the author for that day. An independent author only needs an agreement of their own. An agreement reaches across an acquisition only by one of its clauses:

- With `covers_before_acquisition`, it covers work done at a company before the party bought that company. A new agreement with this clause has to give a `period`, or it's refused with 400. Only days in that period are covered.
- With `survives_acquisition`, it goes on covering the party's people after the party is bought.

If a company has been bought, the missing signature is that of the company that owns it today. A company can be sold only once, so record a unit that's sold on as a new company.

| An author's `status` | Meaning |
|-|-|
| `covered` | Each of their `standings` names an `employer` and the `agreement_id` |
| `uncovered` | A standing names the `missing_party`, and a `reason`: `no_agreement` or `not_approved` |
| `unknown_address`, `shared_address` | Nobody held the address that day, or several people did |
| `unknown_employer`, `several_employers` | No employment is recorded for that day, or there are several employers and not all of them cover the author |

A contribution is cleared if every author is covered, uncovered if any is uncovered, and otherwise ambiguous. Its decision always shows each author's status. Decisions are made afresh on each request, so they follow the records.

A project's report is one reply, about one moment. It has the lists `cleared`, `uncovered` and `ambiguous`. It also has `missing_signatures`, with a group for each `party` that gives its `name` and the `contribution_ids` that wait for it. The largest group comes first, and a contribution that lacks two signatures is in both groups.

## Warnings

Each of these could let work ship without permission.

- **A withdrawal ends just one entry.** The person's other approvals, on that list or another, still clear their work, so end each of them.
- **An owner's bar holds under just that agreement.** The company below can still approve the person under another one, even with the same project.
- **An empty search value means no filter.** `GET /people?email=` lists everyone whom the caller may see, and an empty `?reference=` lists all of the project's contributions.

## Routes

Send `Authorization: Bearer TOKEN` with each request. A `period` is `{"starts_on": DATE, "ends_before": DATE}`. Its end is optional, and is the first day left out. A `party` is `{"company": ID}` or `{"person": ID}`. A POST that adds a record returns its `id`, and is safe to repeat with an `Idempotency-Key` header. Lists return `items`, and a `next` to pass as `?after=`. Fields marked ? are optional.

| Who | Route | Fields |
|-|-|-|
| admin | `GET`, `POST /accounts` | `name`, `role` (`admin`, `coordinator`, `release_manager` or `signer`), and a signer's `company_id` |
| | `POST`, `DELETE /accounts/:id/token` | |
| coordinator | `POST /projects`, `/companies`, `/people` | `name` |
| | `POST /acquisitions` | `company_id`, `acquirer_id`, `acquired_on` |
| | `PUT /acquisitions/:id/date` | `acquired_on`, a day on which it could be recorded. Approvals stay as they are |
| | `POST /people/:id/addresses` | `email`, `period` |
| | `POST /people/:id/employments` | `kind` (`employee`, `contractor` or `independent`), `company_id` unless independent, `period` |
| | `POST /projects/:id/agreements` | `party`, `signed_on`, `period`? (by default, from the signing on, but needed with `covers_before_acquisition`), and the two clauses? (by default, false) |
| | `POST /projects/:id/contributions` | `reference`, `written_on`, `authors` (a list of addresses) |
| | `PUT /contributions/:id/reference` | `reference` |
| | `PUT /addresses/:id/end`, `/employments/:id/end`, `/agreements/:id/end` | `ends_before`, `extend`? |
| | `DELETE /acquisitions/:id`, `/addresses/:id`, `/employments/:id`, `/contributions/:id` | |
| signer | `POST /agreements/:id/approvals` | `person_id`, `period` |
| | `PUT /approvals/:id/end` | `ends_before` |
| release manager | `POST /projects/:id/releases` | `name` |
| | `POST /releases/:id/references` | `add`?, `remove`? (lists of references) |
| | `POST /releases/:id/sign-off`, `DELETE /releases/:id` | |
| coordinator, release manager | `GET /projects/:id/report` | `written_from`?, `written_before`? |
| | `GET /projects/:id/releases`, `/projects/:id/affected-releases` | |
| | `GET /releases/:id/report`, `/releases/:id/sign-off` | |
| | `GET /projects/:id/contributions` | `reference`? |
| | `GET /contributions/:id` (its decision), `/people/:id` (their history) | |
| those two, and a signer for their own companies | `GET /people` | `email`? |
| | `GET /agreements` | `project_id`? |
| | `GET /agreements/:id/approvals` | |
| any account | `GET /projects`, `/companies`, `/acquisitions` | |
| anyone | `GET /healthz` | |

### Ending and correcting records

Each `PUT …/end` refuses with 409 a day that's later than the record's present end. To correct or prolong an agreement, an employment or an address on purpose, add `"extend": true`. An approval can never be made longer, so add a new one.

Ending an approval is called a withdrawal. Once an owner's signer has withdrawn a person under an agreement, signers of the companies below that owner get 403 (`withdrawn_by_owner`) if they try to approve that person under it, whoever moves the end afterward. That owner and higher ones still can. This bar lasts while the company is recorded as an owner.

`DELETE /acquisitions/:id` is refused with 409 while an approval rests on it. That means one that has at least a day, and that a signer of the acquirer or a higher owner gave under an agreement of the acquired company or one below it. The refusal names the first twenty. Once a signer has ended each on its first day, the deletion goes through.

## Releases

A release is a set of references, and its `status` is `draft` until it's `signed_off`. A reference that's in both `add` and `remove`, or that a contribution couldn't have, gets 400, and nothing of that request is applied.

A release's report is the project's report for just its contributions, with a fourth list, `unrecorded`, of the references that have none. It follows today's records, even after sign-off. Lists of bare references are in code point order.

Signing off gets 409 if the release is empty (`empty_release`), or if any of it is uncovered, ambiguous or unrecorded (`not_cleared`, with how many of each). Otherwise `GET /releases/:id/sign-off` has the evidence for good: `signed_off_by`, `signed_off_at` and the `cleared` decisions of that moment. Changing the release, deleting it or signing it off again then gets 409 (`signed_off`).

`affected-releases` lists each signed-off release with a reference that isn't cleared today, oldest first. Each item has the release's `id` and `name`, and its `uncovered`, `ambiguous` and `unrecorded` references. The items aren't paged, and are from one moment.

### After a rebase

`PUT /contributions/:id/reference` gives a contribution its new reference, and answers 204. It keeps its id, writing date and authors, and the old reference is free to be recorded again. A reference gets the same 400 or 409 (`reference_taken`) as when recording, except that the contribution's present one gets 204 and changes nothing. Each of the project's drafts that has the old reference gets the new one in its place.

If a draft already has the new reference when the change is made, that reference is pinned, and the draft keeps it until a release manager removes it. A later change away from it adds its new reference to that draft, and removes nothing. So correcting a mistake never drops work that nobody has checked. A correction can't be told from a second rebase, so **two real rebases can leave a reference to remove by hand,** which the draft's report lists as unrecorded.

**A signed-off release keeps the old reference,** and its evidence. In its report, and in the affected releases, each reference stands for the contribution that the evidence names, and shows today's decision on it. Only if that contribution has been deleted does the reference stand for the one that has it today. If none has it, or the same evidence already names that one, it's unrecorded.

## Limits and timings

| What | Limit |
|-|-|
| A name or a reference | It has at most 200 characters. |
| A request | It has at most 64 KiB, so send a large release in batches of about 1,500 commit hashes. |
| A report, a sign-off or the affected releases | Each is stopped at 2 minutes, 30 s of processor time or 2 GiB. Ask for a larger project's report by dates. The affected releases can't be asked for in parts, and take longer with each sign-off. |
| What a report looks up | The report fails with 500 if the references or the addresses come to 256 MiB. |
| A release's evidence | It has at most **268,435,358 bytes** of JSON, just under 256 MiB. A cleared release with more gets 409 (`too_large`) and stays a draft, so split it. |

The limit on evidence counts bytes, and not references. It comes to about 590,000 commit hashes with two authors each. A draft whose references would pass it with just 100 more bytes each gets `too_large` without being decided, so even if it isn't cleared. That takes about 1.9 million commit hashes.

The times below are measurements, and vary by machine. Several large reports at once can delay other requests by seconds.

| Job | Took about |
|-|-|
| A report on 200,000 contributions | 6 s and 350 MB |
| A report on a million | 30 s and 1.2 GB |
| Reporting on, signing off or reading back a release of 50,000, in a project of 200,000 | 2 s |
| The same for a release of ten | 10 ms |
| Finding the affected ones among 110 releases of 50,000 | 7 s |
| A change of reference, with 110 drafts of 50,000 | 20 ms |
| The first start on an older database, which reads the evidence of 110 releases of 50,000 | 30 s |

## Upgrading

The server upgrades an older database when it starts, and its sign-offs then follow their work as newer ones do. Changes of reference from before references were pinned weren't recorded, so they pin nothing. For an approval that was ended before withdrawals were kept, only the last signer to end it is known, so only theirs sets a bar.

## What's proved, and what's only tested

`stet prove` checks the proofs, which hold for all inputs. `stet test --scripts` runs the tests, which only try some.

The proofs start from the records that a request has loaded. **Loading the right records, saving the right ones and spelling the reply in JSON are only tested,** for every rule below. Those tests send generated histories through the routes and the database, and compare the answers with a slow model's. Nor do the proofs promise that a request gets an answer. It can run into a limit, and it panics if acquisitions form a circle, which the database refuses, or if no name was loaded for a missing party.

### The rules that must always hold

The numbers are those in NOTES.md. The database's checks run on each write, whichever route or program makes it. The last column names the rule's tests in src/scenes/.

| Rule | Proved | Checked by the database | Only tested | Tests |
|-|-|-|-|-|
| 1. Every coauthor | A contribution is cleared exactly when every coauthor was covered on its writing date. So nobody is cleared whose address or employer is unknown, or on a day outside their agreement or approval. | | Addresses are matched in any case. | decisions |
| 2. No reaching back | An acquirer's agreement never covers work from before the acquisition, unless it has `covers_before_acquisition`. | | | decisions |
| 3. One list | Each contribution's decision is in just the list for its verdict, and `unrecorded` has just the references with no contribution. So a reference that at most one contribution has is in exactly one list. | At most one of a project's contributions has a reference. That completes the rule for a draft. | Each reference of a signed-off release is in exactly one list. | reports, releases |
| 4. Missing signatures | Each missing party has one group, with just the contributions that wait for it. No uncovered contribution is left out, and no group is for a company that has been bought. | | The group has the party's name. | reports |
| 5. Withdrawals | An approval that has ended covers no later work, though another approval still may. Setting or moving its end never changes whether work from before both ends is cleared. | | | withdrawals |
| 6. No added days | The check on a new end passes exactly when that's no earlier than the start, and no later than the present end unless an extension is both asked for and allowed. | An approval never gains a day. | Each route makes that check, and none allows an extension of an approval. | ends |
| 7. Own signers | The check for a signer lets in only that role. | An approval is only added or ended in the name of a signer of its agreement's company, or of a recorded owner. | The routes use that check, find the signer's companies, and name the caller. | approvals |
| 8. No stranded approvals | | An acquisition isn't deleted while an approval rests on it. | The rule holds when requests race, and the refusal names the right approvals. | acquisitions |
| 9. The owner's bar | | Each company that ends an approval is remembered. No later entry for that person and agreement is added in the name of a signer below it. | The rule holds when requests race. | withdrawals |
| 10. Cleared sign-offs | The check passes exactly when the release isn't empty, each reference has a contribution, and all of their coauthors are covered. Its evidence has just those decisions. The transaction that saves a sign-off reads the release's references, and only saves one that was made for exactly those. | | The route makes that check on records from one moment, and saves that evidence. Racing requests act as if one came first. | sign_offs |
| 11. Final sign-offs | | A sign-off and its release are never changed or deleted, and no reference is added or removed afterward. | The evidence reads back the same after other records change. | sign_offs, affected |
| 12. Affected releases | If a contribution in the evidence exists and isn't cleared, its reference is listed as uncovered or ambiguous, whatever any work is called today. | | The route does this for every signed-off release, from one moment, with all of its references and the ids in its evidence. | affected |
| 13. Rebases | A contribution's reference has no effect on the rest of its decision. | | A change saves nothing else, and is saved whole or not at all. No report shows it half done, and racing requests act as if one came first. | rebases |
| 14. Pinned references | | | The whole rule is only tested, including for a reference that's added while the change is under way. | rebases |
| 15. Ended tokens | | | The whole rule is only tested. | accounts |

Another program that writes SQL can get around some of the database's checks. It could name any signer who has the right (rule 7), edit an acquisition's companies, or delete two in a chain in one transaction (rule 8). It could add a sign-off with false evidence (rule 10). If it doesn't use serializable transactions, it could also slip a reference in during a sign-off (rule 11).

### Also proved

- An author is uncovered exactly when one person held the address, one party owned their work that day, and at least one of their jobs isn't covered. Each of the four doubts is shown exactly when it applies, and `person_ids` has just those who held the address.
- If one person held the address, each job that they had that day has one standing, whose `employer` is who owned the work then. A covered standing names an agreement that does cover the work. An uncovered one names the employer's present owner, or the independent author, and its `reason` is `not_approved` exactly when only an approval is lacking.
- An owner isn't asked to sign twice. If it has signed with `covers_before_acquisition` since buying a company, it's never the missing party for work there on a day that both the agreement and the author's approval include.
- The largest group of missing signatures comes first.
- The function that picks a signed-off release's work picks just the contributions that "After a rebase" describes, unchanged apart from having the references that were signed off.
- The function that judges a signed-off release calls it affected exactly when one of its references is uncovered, ambiguous or unrecorded. Each of its three lists has just the references of that kind.
- The two report routes, and `GET /contributions/:id`, reply with what was decided from the records that they loaded.
- The checks for a coordinator and a release manager each let in only that role, and the one for reading all of the records lets in only those two.

### Also checked by the database

A company is acquired once, and acquisitions never form a circle. No period ends before it starts, and an author's approvals under one agreement never overlap. Approvals and agreements are never deleted. Their terms never change, apart from the end, which can be moved but not removed.

### Everything else is only tested

- **Access.** Tests cover finding a caller's role from their token, which roles each route takes, and what each signer sees. They also check that no reply tells a signer where a former employee went, unless the new address was held before the old job ended. Ids count up across all companies, so a signer can still estimate how many records the others have.
- **Reports.** Tests cover which agreement is named when several cover the work, the order of the lists, and the date filter. They also check that a report shows one moment while others write, and that the route picks a signed-off release's work with the proved function.
- **Size and speed.** The scripts in test/ run the built program on large projects, releases and histories, with requests that race or are paused. They check that a request takes about as long each time, and that a release whose evidence is too large is refused.

Signing off a release that's right at the limit on evidence takes minutes, so that test is run by hand, after `stet build`:

    PROGRAM=tmp/main PORT=8080 URL=http://127.0.0.1:8080 DATA=$(mktemp -d) kit/bin/with-database slow/largest_evidence.py
