# Contributions and Employer Agreements

An HTTP service on Postgres that decides which agreement covered each open source contribution. SPEC.md is the brief, and NOTES.md has the rules.
