# Notes

## Open questions about the spec
It has the answer that the program gives today.

1. **Should every release of 600,000 references be refused?** The ticket expects `too_large` for 600,000 with two authors each, and also that whatever could be signed off still can. That size is right at the limit. If every company's and agreement's id has one digit, its evidence is 1 MB under, and it could always be signed off. The program goes by the evidence's bytes, so that release still gets 204, and one with longer ids gets 409. The alternative is a lower limit.

## Rules that must always hold
1. A contribution is cleared only when every coauthor was covered on its writing date.
2. An acquisition never extends an agreement backward unless the agreement says so.
3. Each contribution appears in exactly one of the cleared, uncovered and ambiguous lists.
4. Work written after a company withdraws its approval isn't covered by that approval, and work written before stays covered.
5. Nobody is cleared on a guess. If the records don't say who held an address that day, or who they worked for, the author is in doubt.
6. An uncovered contribution is listed under every party whose signature is missing, and under no other.
7. Only a company's own signers, or those of its acquirer, change its lists of approved authors.
8. An approval never gains a day. Without `extend`, ending any other record never gives it one either.
9. Deleting an acquisition never leaves an approval in force whose signer it has deprived of the right to give it, even when requests arrive together.
10. A signer never approves again a person whom a higher owner's signer withdrew under that agreement, for as long as that company is recorded as an owner.
11. A release is signed off only if all of its references were recorded and cleared at one moment, and its evidence has exactly those decisions, even when requests arrive together.
12. A signed-off release's references and evidence never change, whatever happens to other records.
13. Each reference of a release is in exactly one of its report's four lists.
14. A new reference changes nothing else in a contribution's decision, so it never clears work that wasn't cleared.
15. A change of reference takes effect whole or not at all, and no report shows it half done, even when requests arrive together.
16. While a signed-off contribution exists, its release is affected whenever that work isn't cleared, whatever happens to references.
17. A reference that a draft had before a change gave it to a contribution leaves only when a release manager removes it, even when requests arrive together.
18. Once revoking or replacing an account's token has succeeded, no earlier token signs in a new request as that account.

## Other rules
The owner has settled these:
- An acquired company's own agreement covers work written after the acquisition only if it says so (`survives_acquisition`). From that day its people work for the acquirer.
- For work done at a company that has since been acquired, the missing signature is that of the company that owns it today.
- If one coauthor is uncovered and another is in doubt, the contribution is uncovered. Its entry shows the doubt too.
- Someone with two employers on one day is covered if both employers cover them, and ambiguous otherwise.
- The company that a contractor's employment period names signs for them, so record the one that owns the work under their contract. Someone who owns their own work is recorded as `independent`, and signs for themselves.
- An approval or a withdrawal may be backdated. So a backdated withdrawal can uncover work that an earlier report cleared.
- An end only moves later if a coordinator adds `extend`, which lifts no other refusal. On an approval, `extend` does nothing.
- An acquired company may still sign, approve and withdraw, as subsidiaries do, apart from rule 10. An agreement in its name counts even if it's dated after the acquisition.
- A mistaken acquisition is deleted once the approvals that rest on it have been ended on their first day. A wrong date is corrected in place, which leaves approvals alone.
- An approval on the acquirer's own list doesn't block deleting the acquisition. It stays, and then only clears work for the acquirer or a company that it still owns.
- `covers_before_acquisition` never reaches back past an agreement's start, so a new agreement with that clause has to give a `period`, whenever it's signed. Stored ones keep their meaning.
- A company is sold only once. Record a unit that's sold on as a new company. The first acquirer is then still the one who's asked to sign for its earlier work. Nor can a company buy another and be bought on the same day.
- A signer may confirm an address that someone held for another employer at the same time, since an address isn't tied to an employer. If two jobs overlap by a day, a right guess shows where the person went.
- An acquirer may sign afterward for earlier work alone.
- A release is a set of references, matched exactly to its own project's contributions. A reference needn't be recorded yet, and may be in several releases.
- An empty release can't be signed off. There's no override, and work outside a release never blocks it.
- A sign-off freezes no other record, and clears nothing in any other report or release. So its work may still be given new references.
- In a signed-off release's report, and in the affected releases, a reference stands for the contribution that its evidence names, whatever that's called today. Only if that one has been deleted does it stand for the one that has the reference today. If none has it, or the same evidence already names that one, it's unrecorded.
- A signed-off release is affected for as long as one of its references isn't cleared today. Work that's still cleared, even by another agreement, doesn't count.
- When a contribution gets a new reference, each of its project's drafts that has the old one gets the new one, and loses the old one unless rule 17 keeps it. That's the only way in which a coordinator changes a release. The old reference isn't kept as a second name, and may be recorded again.

These are the program's own choices:
- A revocation that's repeated with its `Idempotency-Key` gets its first answer, and doesn't end a token that was handed out since.
- A writing date is a calendar day, taken as it's given. No time zone is applied.
- A writing, signing or acquisition date is refused until that day has begun somewhere on Earth. Periods may reach into the future.
- Addresses are compared without regard to ASCII case. Dots and `+tags` count, and a domain says nothing about the employer.
- A gap in someone's employment history is a doubt. It isn't taken to mean that they were independent.
- A person's own agreement never covers work for a company.
- From the day of an acquisition, an employment period at the acquired company counts as one at the acquirer, with no need to edit it. Periods at both companies then count as one employer, and each has to be covered.
- An acquired company is part of its acquirer for good. It can't acquire another from that day on. Record a merger of equals as a new company that acquires both.
- `covers_before_acquisition` reaches back only as far as the agreement's own period and the author's approval. It does nothing in an agreement that was signed before the acquisition and had ended by that day.
- If several agreements cover the work, the one named is the earliest owner's, and then the first that was recorded.
- A contribution that lacks two signatures is once in the uncovered list, and in both parties' groups. The largest group comes first, and each list is in order of writing date.
- A signer sees, and can approve, only people with at least a day's employment, past or future, at their company or one that it has acquired. They don't see those people's histories. So their search by address only finds one that was held while the person worked there.
- An approval that a deletion left behind, before such deletions were refused, stays in force and blocks nothing. If its signer's company is recorded as an owner again, it counts like any other.
- Any end that an owner's signer sends counts as a withdrawal once it's accepted, even one that repeats the present end. An end that's given when the entry is added doesn't count. The bar covers all days, outlasts the owner's own new approval, and returns if a deleted acquisition is recorded again. It doesn't end the person's other entries.
- For approvals that were ended before withdrawals were kept, only the last signer to end each is known, so only theirs counts.
- An acquired company's signers never reach the acquirer's lists.
- Agreements and approvals are never deleted. End a mistaken one on its first day. An end can't be removed.
- Names of companies and of projects are unique, and so are a contribution's reference and a release's name within their project. Each has at most 200 characters, and a request at most 64 KiB.
- Adding a reference that rule 17 keeps changes nothing, but one that's removed and added back follows changes again. Changes from before that rule's upgrade weren't recorded, so they keep nothing.
- A draft whose references would pass the limit on evidence with just 100 more bytes each gets `too_large` without being decided, so even if it isn't cleared. That takes about 1.9 million commit hashes.
- `signed_off_at` is the moment at which the records were read. A withdrawal that arrives while a sign-off is under way may count as coming after it, and the release is then affected at once.
- A signed-off release refuses a change to its references with 409 even if it would change nothing. A request that's invalid in itself still gets 400.
