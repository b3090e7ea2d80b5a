# Current Drawings for Crews

An HTTP service that builds the current set of construction drawings from partial issues, and tells
each electrical crew which of its downloaded sheets are obsolete. SPEC.md is the brief.
