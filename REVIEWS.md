# Reviews

## 2027-01-09, at 4259f7e
Two small bugs. I saw no lost data, panic, broken request to stay apart, or slow reply. Both bugs were seen on the built server, in a new class, with `--min-minutes 0`.

### Bugs
**1. A name that begins with an accent or a small letter comes after Z, and its student loses their turn for a seat.**

    ENROLL Angela 3 no
    ENROLL Beto 3 no
    ENROLL Caro 3 yes
    ENROLL Dani 3 no
    RENAME angela Ángela
    OPEN
    HERE caro dani
    PROPOSE
    ANNOUNCE
    HERE angela beto

- Right: Ángela joins desk 1, and Beto is flagged. NOTES.md seats latecomers "in order of name", and `ROSTER` lists Ángela first. That's what happens while she is `Angela`.
- Seen: `desk 1: Caro (lead) + Dani + Beto` and `FLAGGED: Ángela`. Renaming her to `angela` puts her after Beto too.
- Lists are out of order in the same way, though the ticket wants a renamed student in their new place. Close a day with Angela, Beto and Caro as a trio, and send `RENAME angela Ángela`. `DAY 1` has `Caro: present, with Ángela, Beto`, but `HISTORY caro` has `with Beto, Ángela`. She also comes last in `CLOSE`, in `PLAN`'s `here` and `FLAGGED`, and in the board's `please see the instructor: Beto, Ángela`.

**2. A class of even size that's short of laptops can get a needless repeat.**

Enroll 14 students, `A` to `N`, with the skills 1 1 1 3 2 3 3 5 2 5 1 5 2 4. Only A to E bring a laptop, and there are no spares or requests. On each of three days, send `OPEN`, `HERE` for everyone, `PROPOSE`, `ANNOUNCE` and `CLOSE`. On the fourth, stop after `PROPOSE`.

- Right: no repeat. NOTES.md says that if everyone can have a new partner without a spare, they all get one, and excepts only a large class of odd size. A+F+J, B+H, C+L+N, D+G+M and E+I+K has as many trios and no repeat, and `PIN` accepts it.
- Seen: `desk 5: N (lead) + M + E`, though E and N were partners on day 1.
- It's rare. Of 240 such classes of 10 to 24, six had their first repeat before they had to. README.md admits that the search can miss, so the owner may prefer to widen the exception.

### For the owner to decide
README.md or NOTES.md names each of these, and each could hurt someone.
- **A new student who has a withdrawn student's name gets their record, with no warning.** Close a day with Ana, and send `WITHDRAW ana` and `ENROLL Ana 1 no` for a different Ana. The reply is just `OK enrolled Ana`. `REGISTER` gives her `1 present … 100%`, which goes on a certificate, and she has the first Ana's requests. Renaming the first Ana avoids it, but only if you remember her. Should the reply say that a record was brought back?
- **One day's board can give a request away.** Two latecomers with laptops who arrive together are paired, unless they asked to stay apart. After `APART angela beto` and `HERE angela beto`, the board showed Caro and Dani parted to take one each.
- **A proposal can flag a student who could be seated.** It did on 8 of 120 days with 15 students, few laptops and about 40 requests. I didn't see it with 10 requests or fewer.
- **A long course doesn't always get the oldest repeats.** Over 120 days with equal skills, a split with fewer or older repeats existed on 52 of 480 days for 20 students, and on 2 of 480 for 12.

### What I tried
- 36,000 random requests of nearly every kind, with 2,300 renames and 159 crashes, against a twin server with neither. A third server took renames that change the order of names, and its views were compared before and after each. Leads that hung on a few milliseconds were left out.
- A day on the real clock, with renames, a reused name, a restart, and the server down as class ended.
- Proposals for 11 to 20 students against an exact search, and whole terms for 24 and 40.
- 200 students with the longest names, 2,000 requests and few or no laptops. The slowest reply took 0.21 s.
- Odd names and numbers, a stranger, a line cut off, and eight consoles giving out one name at once.
- A second server on one folder, and a data folder that was linked, cut short, or replaced while in use. It either refused or kept everything.

I didn't try a day across midnight, an earlier version's data, or a `RENAME` that passes the store's limit on one change.

## 2027-01-09, a second look, at 6396346
One very small bug, and one line of NOTES.md that's wrong. I saw no lost data, panic or slow reply. I looked where the review above didn't, and didn't retry its findings, since the code is the same.

### Bugs
**1. A name with a dotless ı isn't found in capitals, and a second student can be given it.** Seen on the built server.

    ENROLL Yıldız 3 yes
    ENROLL Zoe 3 yes
    OPEN
    HERE YILDIZ
    RENAME zoe YILDIZ

- Right: `HERE` finds her, and `RENAME` is refused. `YILDIZ` is her name in capitals, and README.md says that case and accents don't matter.
- Seen: `ERR unknown-student: YILDIZ isn't on the roster`, and then `OK renamed Zoe to YILDIZ`. `ROSTER` lists both.
- `yildiz` doesn't find her either. Nor does `lukasz` find Łukasz, or `soren` Søren, though the owner may not call those accents.

**2. NOTES.md is wrong about who gets a mark.** It says that a student who is withdrawn "during the day" is still marked, and that one who is enrolled during it is marked only if they come. Enroll Ana, Beto and Caro, and send `OPEN`, `HERE ana beto caro`, `ENROLL Eva 3 yes`, `WITHDRAW caro`, `PROPOSE`, `ANNOUNCE` and `CLOSE`. `DAY 1` has `Eva: absent`, and no Caro. That's what README.md and the register's ticket ask for, so the program is right, and the line is true only after the announcement.

### For the owner to decide
Each follows from a rule in NOTES.md or README.md, and each could hurt someone.
- **`LEAD` can say `OK Beto leads`, and leave Ana recorded as the lead.** Announce Ana (lead), Beto and Caro at 08:00, send `LEFT caro` at 15:55, and then `LEAD beto` and `CLOSE`. `LEAD` covers only the time since Caro left, so `DAY 1` has Ana taking the lead, and not Beto. It's also overridden by an earlier `WORKED ana beto`. `REVIEW` and `CLOSE` show it, and `WORKED` or `AMEND` puts it right. Should `LEAD`'s reply warn?
- **A student who forgot their laptop has it again after stepping out.** Ana usually brings one, and Beto doesn't. After `LAPTOP ana no`, `LEFT ana` and `HERE ana`, the two are seated together with no laptop or spare, and no warning.
- **A latecomer can't be marked as here without their laptop.** `LAPTOP dani no` is refused before `HERE dani`, so there are two repairs. With desks of Ana + Beto + Caro, Eva + Fede and Gabi + Hugo, where only Beto and Caro have no laptop, `HERE dani` moved Caro to Dani. `LAPTOP dani no` then moved her again, and parted Eva and Fede.
- **A day that's opened early has the wrong date for good.** `OPEN` on Friday after class, and take the roll and announce on Monday. The board and the register have Friday's date, and `AMEND` can't change it.
- **A day that's closed too soon counts twice.** Open, announce and close another on the same date, and someone who missed that one date has `2 absent` in `REGISTER`. No day or mark can be removed, so the only way round is to mark each student `excused` on one of the two.

### What I tried
- 180 random classes begun on builds of the five earlier versions that landed, and upgraded through up to three of them, often in the middle of a day. Every view was the same after each upgrade, and random commands, renames and amendments then worked. Two of the builds from before the register refused newer data, and left it whole.
- Days across midnight and a weekend, with renames, a power failure and the clock set back. These, and the times above, ran the real `main` on a simulated clock.
- 120,000 random commands on announced days, looking for a group whose desk, lead or pin changed unasked, and for a changed desk that the reply left out. There were none.
- 4,500 proposals for 9 to 12 students, with pins, spares and requests, against an exact search. None had a needless flag or trio. One had a first repeat that a spare would have avoided. First days for 24, 40 and 200 students had the smallest possible gaps in skill.
- 240 days of 200 students with 2,000 requests, on one connection. The slowest reply took 0.09 s, and a restart took 0.11 s.
- A piped script of 2,226 requests, 24 strangers flooding the port, every connection taken, writes failing at a limit on file size, and a copy of the data folder made while the server ran.

I didn't try a `RENAME` that passes the store's limit on one change.
