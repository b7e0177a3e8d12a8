# Bus headcount

A peer server with which the chaperones on a school trip agree on who is aboard each bus. SPEC.md describes it, and NOTES.md has its rules.
