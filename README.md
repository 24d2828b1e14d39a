# Elections Around a Ring

A command that runs three leader elections on one ring of numbered nodes. SPEC.md describes it.
