# Group Cell Registry

An HTTP service, on Postgres, where a lab's research groups store unit cells and look for matches.
SPEC.md describes it, and NOTES.md lists its rules.
