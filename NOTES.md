# Notes

## Open questions
- **When has a partnership "actually taken place"?** We count two students once they've shared an announced group for 15 minutes of the day, and the instructor can correct that before closing.
- **Is a skill gap good or bad?** We take a gap of one level or none as ideal, and avoid wider ones.
- **May the instructor pin or swap after announcing?** We allow it, since it's how a flagged student gets a seat. Only a whole new proposal is refused.

## Rules that must always hold
1. Everyone who is here is in exactly one pair or trio, or is flagged for the instructor. Nobody who is absent is in one.
2. Two students who asked to stay apart are never put together, even by the instructor.
3. Only the instructor can see a request to stay apart. The announcement never shows one.
4. Every group has a laptop, and no more spares are lent than the classroom has.
5. After the announcement, an arrival or a departure only changes the few groups that it has to.
6. Only partnerships that really took place affect later days.
7. Nothing that the console has confirmed is lost in a crash.
