# Notes

## Open questions about the spec
Each has the answer that the program gives today.

1. **Does an acquired company's own agreement cover work written after the acquisition?** Only if it says so (`survives_acquisition`). From that day its people work for the acquirer.
2. **Whose signature is missing for work done at a company that has since been acquired?** The company that owns it today, since that's who can still sign.
3. **One coauthor is uncovered and another is in doubt. Which list?** Uncovered: a signature is missing whatever the doubt turns out to be. The entry shows the doubt too.
4. **Who owns the work of someone with two employers on one day?** The records can't say. They're covered if both employers cover them, and ambiguous otherwise.
5. **Who signs for a contractor?** The company that their employment period names, so record the one that owns the work under their contract. Someone who owns their own work is recorded as `independent`, and signs for themselves.
6. **May an approval or a withdrawal be backdated?** Yes, since history has to be entered, and old work has to be put right. So a backdated withdrawal can uncover work that an earlier report cleared.

## Rules that must always hold
1. A contribution is cleared only when every coauthor was covered on its writing date.
2. An acquisition never extends an agreement backward unless the agreement says so.
3. Each contribution appears in exactly one of the cleared, uncovered and ambiguous lists.
4. Work written after a company withdraws its approval isn't covered by that approval, and work written before stays covered.
5. Nobody is cleared on a guess. If the records don't say who held an address that day, or who they worked for, the author is in doubt.
6. An uncovered contribution is listed under every party whose signature is missing, and under no other.
7. Only a company's own signers, or those of its acquirer, change its lists of approved authors.
