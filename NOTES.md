# Notes

## Open questions
- **May a change run over a later one that's already scheduled for the same position?** For now it's refused, with the day where they meet. The engineer ends it sooner, or replaces the later one on purpose, from that one's own first day.
- **Should the past be locked?** For now the server has no "today", so a change may begin on any date. That's how old parts lists get loaded, but it also lets someone rewrite what was built last year.
- **Are fractions needed?** For now quantities are whole numbers, so glue or wire is counted in a small unit such as grams or millimetres.
- **Who may make changes?** The spec names no roles, so there's no sign-in. Anyone who can reach the port can read and change everything.

## Rules that must always hold
1. No assembly contains itself on any date.
2. Each position in an assembly has at most one part in effect on a given day.
3. A part's total equals the exact sum of its quantities along every path.
4. My change takes effect whole or not at all, nobody sees half of it, and once it's confirmed it isn't lost.
5. My change touches only the days that it covers, and never wipes out someone else's without my being shown it first.
6. I'm told of every finished product that my change affects, and of no others.
