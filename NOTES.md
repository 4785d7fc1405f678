# Notes

## Open questions
- **How often do meters report?** SPEC.md doesn't say. We take one reading a minute, stamped by the meter's own clock, and compare the last 24 hours.
- **What are "too few readings" and "equally good"?** We ask for 60 minute-to-minute changes, and for a runner-up that's more than half as far again as the best match. No real readings were at hand, so check both against a street whose wiring is known.
- **What if two homes that dip together were verified on different wires?** Both keep their wires, and the rest of their group stays unassigned until a crew settles it. A majority doesn't win.
- **Which load should be evened out?** We use each home's average over the last 24 hours, and not its evening peak.

## Rules that always hold
1. A connection verified by hand is never overruled by a guess.
2. A home with too few readings stays unassigned, unless it was verified.
3. A home with two equally good matches stays unassigned, unless it was verified.
4. Each home appears in at most one group at any time.
5. A home is only guessed to be on a wire if a home in its group was verified there, and none elsewhere.
6. A suggested move keeps a home on its transformer, and never makes the load less even.
7. What the server has confirmed survives a crash, and only a home's own meter can report for it.
