# lookahead

A bytecode runtime for scripts that batch their lookups. SPEC.md describes it.
