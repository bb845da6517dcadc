# Bilingual Street Register

An HTTP service on Postgres that keeps a Basque region's addresses. SPEC.md says what it's for.
