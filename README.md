# Bundles Along the Sewing Line

An HTTP service on Postgres for a garment training hall. SPEC.md says what it's for.
