# Reviews

The owner has settled all ten items below. Items 2, 3, 5 and 7 stay as they are, and so do a
showcase's wait and where a line ends. README.md says what now happens in 1, 4, 6, 8, 9 and 10.

## 2027-01-08, at e2b167c
**I found no bug.** I read the code and its claims, and tried these on the built server:
- 1,186 nights in 40 classes of 3 to 11, with showcases, absences, removals and kills. Rematches,
  whose turn it was for the bye, waiting showcases and points were checked against a brute-force
  model. The only surprises are 1 and 2 below.
- 220 nights of 99 students with the longest programs, showcases and 2,000 kept practices. No draw
  took over 40 ms, and the standings and paged lists were right after a kill.
- The real two o'clock, with a showcase waiting: the server up, down, busy with an extra night, and
  with one program in. Restarts afterward, even in other time zones, played no second night.
- 104 joins at once, 20 extra nights at once, and a whole class practising or reading replays at
  once with very slow programs. One student's 300 practices or replays at once held up a classmate
  for under half a second.
- Strangers, bad ids, bodies and queries, repeats under one key, odd names, and odd program text at
  the limits. In 1,200 decisions, what the robot saw agreed with the replay's field.
- A second server on the same data, and a journal cut in half. Neither starts. A journal cut inside
  its last change opens without that change, as after a power cut.

### For the owner to decide
NOTES.md or README.md gives 1 to 6 as intended, but each could hurt someone. Below, "Ann meets Bo"
is a night on which only those two have a program in.

1. **A showcase can wait for weeks, and no reply says why.** The pick gets 200, and the nights go by.
   - In a class of 30, pick two who met on night 1. In three runs they were drawn on nights 28, 30
     and 28, long after the lesson.
   - Two who have never met can wait as well. Ann meets Zed. Then Ann, Bo and Cy enter, and the
     teacher picks Ann and Bo. Ann gets the bye and Bo plays Cy, so the showcase is a night late.

   Should the teacher's pick come before rule 3 or 9? If not, should the teacher be told?
2. **A showcase can give other students a rematch that they needn't have had.** Ann meets Bo, Cy and
   Di, and Cy meets Di. All four enter, and the teacher picks Ann and Bo. Both matches are rematches,
   where with no showcase only one is. You settled earlier that such a night "is played with the
   fewest", and the showcase's ticket doesn't say whether it lifts that.
3. **A showcase can give a newcomer the bye on their first night,** and so no replay. Ann and Bo have
   each played a match and then had a bye. They enter with Cy, who is new, and the teacher picks
   them. Cy gets the bye, which with no showcase went to Bo.
4. **The teacher's password can't be changed, even if a student learns it.** After a restart with a
   new `TEACHER_PASSWORD`, the old one still logs in and the new one gets 401. With a new
   `TEACHER_NAME` too, the old account still has a teacher's rights, which include reading every
   program and removing students.
5. **A misspelt name in a practice's query is ignored.** `?oponent=saved&match=3` gets 201, with 10
   matches against the forager. The report does name the opponent.
6. **A program whose lines end in CR alone is read as one line.** The sample forager is then all
   comment. It's saved with `rule_count` 0 and no `problems`, and it lost 0 to 63 with nothing in
   `never_ran`. Few editors write such files today.
7. **Names can mislead.** A student can join as "a former student", or as "аnn" with a Cyrillic "а"
   when there's already an "ann". Results and standings show only names.

### What README.md calls proved
In a scratch copy, every claim was still proved with these three slips put in. The program has none
of them, and README.md now says just what's proved.
- A night leaves the showcase out of the pairing, though both of its students have entered.
- A new night enters someone who has no program.
- An entry is added to a night that's already drawn.

## 2027-01-08, at 4bd9133
**I found no bug.** I looked where the review above didn't. All of this ran on the built server,
except the clock, which ran in a simulated scene.
- **The rule language.** A separate model, written from README.md, agreed with 498,000 decisions of
  830 random programs: the rules read and fired, the move, memory, chalk, `bumped` and what's
  carried. So did their replays, scores, `never_ran` and `lost_turns`.
- **Old data.** I built 15074b0, 577a761 and c79bba4, and upgraded their data both directly and a
  version at a time, after kills and clean stops. Results, replays and practices stayed the same,
  and a night that was cut short was finished in its own edition. Going back a version is refused
  if it would lose a showcase.
- **The clock.** 370 days in Berlin had one night each, across both changes of the clocks. Setting
  the clock back over two o'clock played no second night. After a year forward or back and then the
  right date, nights went on daily.
- **The disk.** With no room left, writes get 507, and all that was accepted is there after a
  restart. 37,500 saves of an 8 KB program left under 5 MB. A link to the data works. If the folder
  is deleted or swapped while the server runs, writes get 503, though the first after a swap still
  got 200 and wasn't in the new folder.
- **Changes during work.** A removal, a logout, a new program and SIGTERM during a practice, and
  eight removals and a kill during a night.
- **Speed.** The slowest of 17 kinds of program took 4.2 seconds for 20 matches, where README.md says
  about 3 and promises 10. On one core, 100 such students' night took 11 seconds with 20 of those
  practices running, and saving a program meanwhile took at most 0.2.
- **Long seasons.** In 90 nights of 4, 7, 12 and 21 students, meetings and byes were even to within
  one, and no two met on two nights running.
- README.md's commands as written, bad or missing settings, and a student taking the teacher's name.

### For the owner to decide
The seven above are still open. None of these breaks a written rule, but each could hurt someone.

8. **A slip with curl replaces a working program with one that does nothing, and no problem is
   listed.** Save the sample forager, and then send either of these to `PUT /program`:
   - `-d @mine.txt`, in place of `--data-binary`. curl drops the line ends, so the sample is all one
     comment. This is 6 above, but much easier to do. In a practice it lost 0 to 87, with nothing in
     `problems`, `never_ran` or `lost_turns`.
   - `--data-binary @mien.txt`, a file that isn't there. The curl that I used sends an empty body.

   Both get 200 with `rule_count` 0, and that program plays every night until it's replaced. Should
   a program with no rules be refused, or listed as a problem?
9. **A rule that loses every turn can be reported as just `never_true`,** as NOTES.md allows. Enter
   `if 6 / a > 1 then pick` and then `always wait`. The teacher's report has 600 forfeited turns, no
   `problems`, and line 1 as `never_true`, like a harmless rule that didn't fit. Only a replay or a
   practice says that it divides by zero.
10. **An invisible character in a rule gives a message that a beginner can't act on.** `always wait`
    followed by a zero-width space (U+200B), as text from a web page can have, can't be read. Its
    message looks like `Expected set, mark, move, pick, drop, wait or again, but found "wait".`
    The same character alone on a line counts as a space.
