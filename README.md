# thai-slips

Finds doubled and misordered Thai marks that stop hotel names from matching searches. SPEC.md has
the brief.
