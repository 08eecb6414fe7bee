# Reviews

## 2027-01-08, at e2b167c
**I found no bug.** I read the code and its claims, and tried these on the built server:
- 1,186 nights in 40 classes of 3 to 11, with showcases, absences, removals and kills. Rematches,
  whose turn it was for the bye, waiting showcases and points were checked against a brute-force
  model. The only surprises are 1 and 2 below.
- 220 nights of 99 students with the longest programs, showcases and 2,000 kept practices. No draw
  took over 40 ms, and the standings and paged lists were right after a kill.
- The real two o'clock, with a showcase waiting: the server up, down, busy with an extra night, and
  with one program in. Restarts afterward, even in other time zones, played no second night.
- 104 joins at once, 20 extra nights at once, and a whole class practising or reading replays at
  once with very slow programs. One student's 300 practices or replays at once held up a classmate
  for under half a second.
- Strangers, bad ids, bodies and queries, repeats under one key, odd names, and odd program text at
  the limits. In 1,200 decisions, what the robot saw agreed with the replay's field.
- A second server on the same data, and a journal cut in half. Neither starts. A journal cut inside
  its last change opens without that change, as after a power cut.

### For the owner to decide
NOTES.md or README.md gives 1 to 6 as intended, but each could hurt someone. Below, "Ann meets Bo"
is a night on which only those two have a program in.

1. **A showcase can wait for weeks, and no reply says why.** The pick gets 200, and the nights go by.
   - In a class of 30, pick two who met on night 1. In three runs they were drawn on nights 28, 30
     and 28, long after the lesson.
   - Two who have never met can wait as well. Ann meets Zed. Then Ann, Bo and Cy enter, and the
     teacher picks Ann and Bo. Ann gets the bye and Bo plays Cy, so the showcase is a night late.

   Should the teacher's pick come before rule 3 or 9? If not, should the teacher be told?
2. **A showcase can give other students a rematch that they needn't have had.** Ann meets Bo, Cy and
   Di, and Cy meets Di. All four enter, and the teacher picks Ann and Bo. Both matches are rematches,
   where with no showcase only one is. You settled earlier that such a night "is played with the
   fewest", and the showcase's ticket doesn't say whether it lifts that.
3. **A showcase can give a newcomer the bye on their first night,** and so no replay. Ann and Bo have
   each played a match and then had a bye. They enter with Cy, who is new, and the teacher picks
   them. Cy gets the bye, which with no showcase went to Bo.
4. **The teacher's password can't be changed, even if a student learns it.** After a restart with a
   new `TEACHER_PASSWORD`, the old one still logs in and the new one gets 401. With a new
   `TEACHER_NAME` too, the old account still has a teacher's rights, which include reading every
   program and removing students.
5. **A misspelt name in a practice's query is ignored.** `?oponent=saved&match=3` gets 201, with 10
   matches against the forager. The report does name the opponent.
6. **A program whose lines end in CR alone is read as one line.** The sample forager is then all
   comment. It's saved with `rule_count` 0 and no `problems`, and it lost 0 to 63 with nothing in
   `never_ran`. Few editors write such files today.
7. **Names can mislead.** A student can join as "a former student", or as "аnn" with a Cyrillic "а"
   when there's already an "ann". Results and standings show only names.

### What README.md calls proved
In a scratch copy, every claim was still proved with these three slips put in. The program has none
of them, and README.md now says just what's proved.
- A night leaves the showcase out of the pairing, though both of its students have entered.
- A new night enters someone who has no program.
- An entry is added to a night that's already drawn.
