# motifs

A package that grows a melody from a short motif. SPEC.md describes it.
