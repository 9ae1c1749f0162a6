# River Heights Into Flow

An HTTP service on Postgres that turns river gauge readings into daily flows. SPEC.md describes it.
