# Machining Program Spool

A TCP server that feeds long cutting programs to mills line by line. SPEC.md describes it.
