# Embargoed puzzle syndication

A TCP feed that releases puzzles on each newspaper's own calendar. SPEC.md has the brief.
