# One Front Page, Two Languages

An HTTP residents' forum that ranks Welsh and English posts by their reception among people who
could read them. SPEC.md has the brief, and NOTES.md the rules.
