# Notes

There are no open questions about the spec.

## Rules that must always hold
README.md says how each is checked.

1. **Every coauthor.** A contribution is cleared only when every coauthor was covered on its writing date, and never on a guess. If the records don't say who held an address that day, or who they worked for, the author is in doubt.
2. **No reaching back.** An acquisition never extends an agreement backward unless the agreement says so.
3. **One list.** Each contribution in a report is in exactly one of the cleared, uncovered and ambiguous lists. Each reference of a release is in exactly one of those three and the unrecorded list.
4. **Missing signatures.** An uncovered contribution is listed under every party whose signature is missing, and under no other.
5. **Withdrawals.** Work written after a company withdraws its approval isn't covered by that approval, and work written before stays covered.
6. **No added days.** An approval never gains a day. Without `extend`, ending any other record never gives it one either.
7. **Own signers.** Only a company's own signers, or those of its acquirer, change its lists of approved authors.
8. **No stranded approvals.** Deleting an acquisition never leaves an approval in force whose signer it has deprived of the right to give it, even when requests arrive together.
9. **The owner's bar.** A signer never approves again a person whom a higher owner's signer withdrew under that agreement, for as long as that company is recorded as an owner.
10. **Cleared sign-offs.** A release is signed off only if all of its references were recorded and cleared at one moment, and its evidence has exactly those decisions, even when requests arrive together.
11. **Final sign-offs.** A signed-off release's references and evidence never change, whatever happens to other records.
12. **Affected releases.** While a signed-off contribution exists, its release is affected whenever that work isn't cleared, whatever happens to references.
13. **Rebases.** A change of reference changes nothing else in a contribution's decision, so it never clears work that wasn't cleared. It takes effect whole or not at all, and no report shows it half done, even when requests arrive together.
14. **Pinned references.** A reference that a draft had before a change gave it to a contribution leaves only when a release manager removes it, even when requests arrive together.
15. **Ended tokens.** Once revoking or replacing an account's token has succeeded, no earlier token signs in a new request as that account.

## Other rules
The owner has settled these:
- The company that a contractor's employment period names signs for them, so record the one that owns the work under their contract. Someone who owns their own work is recorded as `independent`.
- An approval or a withdrawal may be backdated. So a backdated withdrawal can uncover work that an earlier report cleared.
- `extend` lifts no refusal but that of a later end, and does nothing on an approval.
- An acquired company may still sign, approve and withdraw, as subsidiaries do, apart from rule 9. An agreement in its name counts even if it's dated after the acquisition.
- An approval on the acquirer's own list doesn't block deleting the acquisition. It stays, and then only clears work for the acquirer or a company that it still owns.
- An acquirer may sign afterward for earlier work alone.
- When a unit that's sold on is recorded as a new company, the first acquirer is still the one who's asked to sign for its earlier work.
- A signer may confirm an address that someone held for another employer at the same time, since an address isn't tied to an employer. If two jobs overlap by a day, a right guess shows where the person went.
- A release's references are matched exactly to its own project's contributions. A reference needn't be recorded yet, and may be in several releases.
- A refused sign-off has no override, and work outside a release never blocks it.
- A sign-off freezes no other record, and clears nothing in any other report or release.
- Work that's still cleared, even by another agreement, doesn't affect a signed-off release.
- A change of reference is the only way in which a coordinator changes a release.

These are the program's own choices:
- A revocation that's repeated with its `Idempotency-Key` gets its first answer, and doesn't end a token that was handed out since.
- A date is a calendar day, taken as it's given, with no time zone. A writing, signing or acquisition date is refused until that day has begun somewhere on Earth, but periods may reach into the future.
- Addresses are compared without regard to ASCII case. Dots and `+tags` count, and a domain says nothing about the employer.
- A gap in someone's employment history isn't taken to mean that they were independent.
- A person's own agreement never covers work for a company.
- From the day of an acquisition, an employment period at the acquired company counts as one at the acquirer, with no need to edit it. Periods at both companies then count as one employer, and each has to be covered.
- An acquired company is part of its acquirer for good. It can't acquire another on that day or later. Record a merger of equals as a new company that acquires both.
- `covers_before_acquisition` does nothing in an agreement that was signed before the acquisition and had ended by that day.
- If several agreements cover the work, the one named is the earliest owner's, and then the first that was recorded.
- Each of a report's lists of decisions is in order of writing date.
- A signer sees, and can approve, only people with at least a day's employment, past or future, at their company or one that it has acquired. They don't see those people's histories. So their search by address only finds one that was held while the person worked there.
- An approval whose signer's company isn't recorded as an owner, which only an older database can have, stays in force and blocks no deletion. If that company is recorded as an owner again, it counts like any other.
- Any end that an owner's signer sends counts as a withdrawal once it's accepted, even one that repeats the present end. An end that's given when the entry is added doesn't count. The bar covers all days, outlasts the owner's own new approval, and returns if a deleted acquisition is recorded again.
- A mistaken agreement or approval is ended on its first day, since it can't be deleted.
- Names of companies and of projects are unique, and so are a contribution's reference and a release's name within their project.
- Adding a pinned reference (rule 14) again changes nothing, but one that's removed and added back follows changes again.
- `signed_off_at` is the moment at which the records were read. A withdrawal that arrives while a sign-off is under way may count as coming after it, and the release is then affected at once.
- A signed-off release refuses a change to its references with 409 even if it would change nothing. A request that's invalid in itself still gets 400.
