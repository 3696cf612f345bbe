# Drawing set issue register

A drawing register server, with a line-based protocol over TCP. SPEC.md describes it.
