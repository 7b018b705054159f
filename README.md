# How Many to Inspect

A UDP server that tells a receiving dock how many cartons to sample. SPEC.md describes it.
