# Making the Year Add Up

A field interview service that reconstructs a farming household's yearly food and cash. SPEC.md
describes it, and NOTES.md has its rules.
