# Notes

## Open questions
None.

## Rules that must always hold
1. Everyone who is here is in exactly one pair or trio, or is flagged for the instructor. Nobody who is absent is in one.
2. Two students who asked to stay apart are never put together, even by the instructor.
3. Only the instructor can see a request to stay apart. The announcement never shows one.
4. Every group has a laptop, and no more spares are lent than the classroom has.
5. A student is taken to have a laptop, or not, as that day's latest `LAPTOP` for them says, whenever it was sent.
6. After the announcement, an arrival or a departure only changes the few groups that it has to.
7. A repair that takes a partner from a trio chooses among all the allowed moves, from any unpinned trio. Each of these outweighs the next:
   1. The student has had no recorded partnership with that partner on any of the last five closed days.
   2. The move doesn't part two who were a pair before the third joined them. If all three began together, no move parts anyone.
   3. It makes the best partners. A trio gives up whoever joined it last, even if they now lead, or whoever is listed last if all three began together. It gives up another only if that would mean fewer repeats, or a much older one in place of yesterday's.
8. Only partnerships that really took place affect later days.
9. No time after the day's clock has stopped counts toward a partnership or a lead.
10. If the day is closed straight after `LEAD`, that student is the lead of every partnership that's recorded between them and the rest of their group, unless its reply said otherwise.
11. Partners on a closed day list each other, and both are marked present or late.
12. Apart from a student's new name, a closed day changes only through an `AMEND` that names it, and only in the marks and partnerships of the students who are named.
13. An amended day affects later proposals, repairs and leads exactly as if it had been closed that way. A mark by itself affects none.
14. Renaming changes no desk, lead, mark or minute. Apart from the reply to that `RENAME`, none shows a student under a name that they no longer have.
15. Whatever is listed or decided by order of name follows `ROSTER`'s order, on closed days too, so case and accents never decide a seat, a lead or a place in a list. Only between two with the same name, from an earlier version, does the plain letter come first.
16. Nothing that the console has confirmed is lost in a crash.

## Other rules
These are the ones that neither SPEC.md nor README.md gives.

### Proposals
- A proposal tries first for the fewest flagged students, then for the fewest trios, and then for the best partners. So if laptops are short, it makes more trios, and then flags whoever is left.
- A repeat is worse than any one gap in skill, and other things being equal, a recent repeat is worse than an old one. A gap of one level or none is ideal, and wider ones are avoided.
- If everyone who isn't pinned can have a new partner without a spare, they all get one, within the limits in README.md.
- The proposed lead is whoever has led least, compared with the days that they didn't. In a tie, it's whoever led longest ago.
- `PROPOSE` may be repeated before the announcement. It keeps pins, and undoes swaps outside them.

### Changes to the groups
- In a swap, each student takes the other's place, including the lead, the pin, and being one of a trio's first pair or the one who joined them.
- A pin takes its students from any group, and may take a spare from a group that isn't pinned.
- A new request parts two students at once, even if they're pinned. In a trio, the one who is named second moves.
- A group that loses its laptop takes a spare, or else is broken up. If its lead leaves, the next member leads.
- If `SPARES` takes back a spare that's in use, the group at the highest desk is broken up, and pinned groups come last.
- Students who are named in one `LEFT` or `PIN` leave their groups all at once. If several groups then need a spare, pinned ones come first, and then the lowest desk.

### Repairs
- Repairs begin with the first proposal. From then on, flagged students are tried again after every change but `AMEND` and `RENAME`, and its reply lists those who remain.
- Students with no group are first grouped with each other, as a proposal would do it. Failing that, each takes a partner from a trio, or else joins a pair, or else is flagged.
- Latecomers are seated one at a time, in order of name, so the first may take the only group that the second could join. A repair moves no more students to avoid that flag.
- In choosing a pair to join or a partner from a trio, a day's difference between repeats may not count after about three weeks.

### The record
- `WORKED` takes any students who have been here since the announcement. Both it and `AMEND n WORKED` take two who asked to stay apart, since they seat nobody.
- With three names in `AMEND n WORKED`, the other two's partnership has no lead, whoever led it before.
- An amendment that changes nothing is accepted, with no lines, except that a `STRIKE` is refused.
- An arrival just as the clock stops is too late to be marked late. Someone who is marked present or late stays so, however often they leave and come back.
- A student who is withdrawn after the announcement is still marked, and `DAYS` counts the marks of withdrawn students too.
- `REQUESTS` keeps the order in which they were made, even through a `RENAME`.

### Connections
- `LOGIN` takes the rest of its line, so the token may have spaces in it.
- Before signing in, a connection is closed after any refusal or an idle minute. The instructor's may be idle for 12 hours.
- A line that isn't UTF-8 is refused as `bad-value`, and one over 16,384 bytes closes the connection.
