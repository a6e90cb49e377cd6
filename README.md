# dumps

Reads the debug printouts of many languages into one tree. SPEC.md describes it.
