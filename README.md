# cascade
A library for a page builder written in C. It keeps each element's final style current, and
explains why one rule beat another. SPEC.md has the brief, and NOTES.md the rules.
