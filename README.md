# Fleet Boot Order Manager

An HTTP service on Postgres that tells a lab's machines what to boot. SPEC.md describes it.
