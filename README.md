# Carnival Marching Order

An HTTP service on Postgres that lines up a carnival parade. SPEC.md says what it's for.
