# Notes

## Open questions
None.

## Rules that must always hold
1. Everyone who is here is in exactly one pair or trio, or is flagged for the instructor. Nobody who is absent is in one.
2. Two students who asked to stay apart are never put together, even by the instructor.
3. Only the instructor can see a request to stay apart. The announcement never shows one.
4. Every group has a laptop, and no more spares are lent than the classroom has.
5. After the announcement, an arrival or a departure only changes the few groups that it has to.
6. Only partnerships that really took place affect later days.
7. Nothing that the console has confirmed is lost in a crash.
8. No time after the day's clock has stopped counts toward a partnership or a lead.
9. A repair parts two who were a pair before a third joined them only if every other allowed move from a trio would do so too, or would give the student a partner from the last five closed days where this move doesn't.
10. Partners on a closed day list each other, and both are marked present or late.
11. An amended day affects later proposals, repairs and leads exactly as if it had been closed that way. A mark by itself affects none.
12. Apart from a student's new name, a closed day changes only through an `AMEND` that names it, and only in the marks and partnerships of the students who are named.
13. Renaming changes no desk, lead, mark or minute.
14. No reply shows a student under a name that they no longer have, apart from the reply to that `RENAME`.
15. If the day is closed straight after `LEAD`, that student is the lead of every partnership that's recorded between them and the rest of their group, unless its reply said otherwise.
16. A student is taken to have a laptop, or not, as that day's latest `LAPTOP` for them says, whenever it was sent.
17. The case and accents of a name never decide a seat, a lead or a place in a list. Only between two with the same name, from an earlier version, does the plain letter come first.

## Other rules
### Proposals
- A proposal tries first for the fewest flagged students, then for the fewest trios, and then for the best partners. A repeat is worse than any one gap in skill, and other things being equal, a recent repeat is worse than an old one.
- A gap in skill of one level or none is ideal, and wider ones are avoided.
- If everyone who isn't pinned can have a new partner without a spare, they all get one. But a proposal can, rarely, make a needless repeat when laptops are short, or in a large class of odd size.
- It can also miss the oldest repeats, or flag someone needlessly when requests are very many.
- If laptops are short, it makes more trios, and then flags whoever is left.
- The proposed lead is whoever has led least, compared with the days that they didn't. In a tie, it's whoever led longest ago.
- `PROPOSE` may be repeated before the announcement. It keeps pins, and undoes swaps outside them.
- `PIN` and `SWAP` also work after the announcement, which is how the instructor seats a flagged student.
- In a swap, each student takes the other's place, including the lead, the pin, and being one of a trio's first pair or the one who joined them.
- A pin takes its students from any group, and may take a spare from a group that isn't pinned.

### Repairs
- Repairs begin with the first proposal. Students with no group are first grouped with each other. Failing that, each takes a partner from a trio, or else joins a pair, or else is flagged. So each changes at most one group.
- Latecomers are seated one at a time, in order of name, so the first may take the only group that the second could join. A repair moves no more students to avoid that flag.
- A partner from a trio is chosen among all the allowed moves, from any unpinned trio, in this order:
  1. Someone with whom the student has no recorded partnership on any of the last five closed days.
  2. A move that doesn't part two who were a pair before the third joined them. If all three began together, no move parts anyone.
  3. The best partners. A trio gives up whoever joined it last, even if they now lead, unless moving another member would mean fewer repeats, or a much older one in place of yesterday's. If all three began together, it's the one who is listed last.
- Students are grouped with each other as a proposal would do it. But in choosing a pair to join or a partner from a trio, a day's difference between repeats may not count after about three weeks.
- A repair never adds to a pinned group or takes from it. It flags the student instead.
- Flagged students are tried again after every change but `AMEND` and `RENAME`, and its reply lists those who remain. The reply to `ANNOUNCE` is exactly the board, so it's safe to show the class.
- The board names flagged students, with no reason.
- A new request parts two students at once, even if they're pinned. In a trio, the one who is named second moves.
- A group that loses its laptop takes a spare, or else is broken up. If its lead leaves, the next member leads.
- If `SPARES` takes back a spare that's in use, the group at the highest desk is broken up, and pinned groups come last.
- Students who are named in one `LEFT` or `PIN` leave their groups all at once. If several groups then need a spare, pinned ones come first, and then the lowest desk.
- `LAPTOP` holds for the day even through an `UPDATE`, or a withdrawal and a new `ENROLL`. Without one, each arrival starts from what the roster says, so `UPDATE` doesn't change the laptop of someone who is here.
- `PLAN`'s `no laptop` lists only students who are here.
- On a day that an earlier version left open, whoever is here and differs from the roster in their laptop is taken to have had a `LAPTOP`. It kept nothing of those who had left.

### The record
- A partnership has taken place once two students have shared an announced group for 15 minutes of the day, or for what `--min-minutes` says. The instructor can correct that before closing.
- `LEAD`, or a `PIN` that names another lead, covers all the time since that group last changed members. If two students had several leads, the one who led longest is recorded, and in a tie the earlier one. If that was the third of their trio, neither is. A student led that day if they led any partnership that counts.
- `LEAD`'s `still recorded` lines are in `REVIEW`'s order, after the desks and before `FLAGGED`. `PIN` and `SWAP` give no such warning.
- `WORKED` and `STRIKE` override the clock and `LEAD` for the whole day, and the latest of them wins. `WORKED` takes any students who have been here since the announcement, even two who asked to stay apart, since it seats nobody.
- A day has Bogotá's date at its `OPEN`. Its clock runs from the announcement until the first midnight there, or until `--class-ends` if that comes after the announcement and before that midnight. It does so even while the server is down.
- The announcement fixes when the clock stops, so a restart with another `--class-ends` applies from the next one.
- Once the clock has stopped, the day stays open and every command works. A group that's made then has 0 minutes, which is enough only with `--min-minutes 0`.
- If an earlier version announced the open day, its longest partnership dates the announcement. Time that it had already counted stays.
- A closed day can be amended, but not reopened. Another may be opened on the same date, and counts as a day of its own.
- A withdrawn student's history and requests are kept, and enrolling their name brings them back. Meanwhile `ALLOW`, `WORKED`, `STRIKE` and `AMEND` still take that name.

### The register
- Someone who left before the announcement, or arrives just as the clock stops or later, is absent unless they have a partnership that counts. Someone who is marked present or late stays so, however often they leave and come back.
- A student who is withdrawn after the announcement is still marked. One who is enrolled after it is marked only if they come.
- `DAYS` counts the marks of withdrawn students too. `DAY` lists each student's partners in the roster's order.
- `HISTORY` has only the days on which the student had a partner.
- `AMEND n WORKED` takes two who asked to stay apart. With three names, the other two's partnership has no lead, whoever led it before.
- An amendment that changes nothing is accepted, with no lines, except that a `STRIKE` is refused.

### Names
- A withdrawn student still has their name, so `RENAME` can't give it to another. To free it, enroll them, rename them and withdraw them again.
- Pins and requests to stay apart follow a renamed student. `REQUESTS` keeps the order in which they were made.
- Whatever is listed or decided by order of name, such as a tie in a proposal, follows `ROSTER`'s order, on closed days too. After `RENAME` it goes by the new name.
- Two whom an earlier version enrolled under what's now one name are told apart by ı, ł, ø and đ, even once either has withdrawn. A spelling that fits neither finds nobody, and can't be enrolled. `RENAME` may change their case or other accents, but those letters only with a name that's free.

### Connections
- There's one port, for the instructor and the board alike.
- `LOGIN` takes the rest of its line, so the token may have spaces in it.
- Before signing in, a connection is closed after any refusal or an idle minute. The instructor's may be idle for 12 hours.
- A line over 16,384 bytes closes the connection.
