# Unpicked by Night

A patience game for the terminal. SPEC.md describes it.
