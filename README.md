# steiner

A Stet package that builds a low-cost tree joining chosen nodes of a graph. SPEC.md describes it.
