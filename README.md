# stripes

A Stet package that packs small messages into shared parity stripes, so that one can be rebuilt or
deleted without reading its neighbors whole. SPEC.md describes it, and NOTES.md has its rules.
