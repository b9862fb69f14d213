# Shared cell identity plan
A TCP server where radio engineers edit one test network's cells. SPEC.md says what it's for.
