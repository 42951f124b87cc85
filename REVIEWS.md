# Reviews

## 2027-01-09, at 4259f7e
Two small bugs. I saw no lost data, panic, broken request to stay apart, or slow reply. Both bugs were seen on the built server, in a new class, with `--min-minutes 0`.

### Bugs
**1. A name that begins with an accent or a small letter comes after Z, and its student loses their turn for a seat.**

    ENROLL Angela 3 no
    ENROLL Beto 3 no
    ENROLL Caro 3 yes
    ENROLL Dani 3 no
    RENAME angela Ángela
    OPEN
    HERE caro dani
    PROPOSE
    ANNOUNCE
    HERE angela beto

- Right: Ángela joins desk 1, and Beto is flagged. NOTES.md seats latecomers "in order of name", and `ROSTER` lists Ángela first. That's what happens while she is `Angela`.
- Seen: `desk 1: Caro (lead) + Dani + Beto` and `FLAGGED: Ángela`. Renaming her to `angela` puts her after Beto too.
- Lists are out of order in the same way, though the ticket wants a renamed student in their new place. Close a day with Angela, Beto and Caro as a trio, and send `RENAME angela Ángela`. `DAY 1` has `Caro: present, with Ángela, Beto`, but `HISTORY caro` has `with Beto, Ángela`. She also comes last in `CLOSE`, in `PLAN`'s `here` and `FLAGGED`, and in the board's `please see the instructor: Beto, Ángela`.

**2. A class of even size that's short of laptops can get a needless repeat.**

Enroll 14 students, `A` to `N`, with the skills 1 1 1 3 2 3 3 5 2 5 1 5 2 4. Only A to E bring a laptop, and there are no spares or requests. On each of three days, send `OPEN`, `HERE` for everyone, `PROPOSE`, `ANNOUNCE` and `CLOSE`. On the fourth, stop after `PROPOSE`.

- Right: no repeat. NOTES.md says that if everyone can have a new partner without a spare, they all get one, and excepts only a large class of odd size. A+F+J, B+H, C+L+N, D+G+M and E+I+K has as many trios and no repeat, and `PIN` accepts it.
- Seen: `desk 5: N (lead) + M + E`, though E and N were partners on day 1.
- It's rare. Of 240 such classes of 10 to 24, six had their first repeat before they had to. README.md admits that the search can miss, so the owner may prefer to widen the exception.

### For the owner to decide
README.md or NOTES.md names each of these, and each could hurt someone.
- **A new student who has a withdrawn student's name gets their record, with no warning.** Close a day with Ana, and send `WITHDRAW ana` and `ENROLL Ana 1 no` for a different Ana. The reply is just `OK enrolled Ana`. `REGISTER` gives her `1 present … 100%`, which goes on a certificate, and she has the first Ana's requests. Renaming the first Ana avoids it, but only if you remember her. Should the reply say that a record was brought back?
- **One day's board can give a request away.** Two latecomers with laptops who arrive together are paired, unless they asked to stay apart. After `APART angela beto` and `HERE angela beto`, the board showed Caro and Dani parted to take one each.
- **A proposal can flag a student who could be seated.** It did on 8 of 120 days with 15 students, few laptops and about 40 requests. I didn't see it with 10 requests or fewer.
- **A long course doesn't always get the oldest repeats.** Over 120 days with equal skills, a split with fewer or older repeats existed on 52 of 480 days for 20 students, and on 2 of 480 for 12.

### What I tried
- 36,000 random requests of nearly every kind, with 2,300 renames and 159 crashes, against a twin server with neither. A third server took renames that change the order of names, and its views were compared before and after each. Leads that hung on a few milliseconds were left out.
- A day on the real clock, with renames, a reused name, a restart, and the server down as class ended.
- Proposals for 11 to 20 students against an exact search, and whole terms for 24 and 40.
- 200 students with the longest names, 2,000 requests and few or no laptops. The slowest reply took 0.21 s.
- Odd names and numbers, a stranger, a line cut off, and eight consoles giving out one name at once.
- A second server on one folder, and a data folder that was linked, cut short, or replaced while in use. It either refused or kept everything.

I didn't try a day across midnight, an earlier version's data, or a `RENAME` that passes the store's limit on one change.
