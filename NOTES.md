# Notes

## Rules that must always hold
1. No scripted key ever reaches a visitor's session.
2. A reset comes only after the screen's reading allowance and an unanswered warning.
3. Nothing that one visitor typed is shown to the next.
4. A visitor's first key gives them a copy that nobody has typed into, at once.
5. A terminal that has been left always goes back to its tours.
6. A tour that keeps crashing or losing its place is retired, and a tour that works never is.
