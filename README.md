# Open Bottle Sales Calls

A visit board for wine representatives, as an HTTP service. SPEC.md says what it's for.
