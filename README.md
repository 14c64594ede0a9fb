# Loose-Leaf Catch-Up Orders

An HTTP service on Postgres for a legal publisher. SPEC.md says what it's for, and NOTES.md has its
rules.
