# Notes

## Open questions about the spec
None.

## Rules that must always hold
1. No two robots ever end a turn on the same square, and no robot gains by being first in a list.
2. A faulty or endless program costs its robot that turn, and nothing else: the other robots, the
   match and the night go on.
3. I don't meet the same student again if the class could have been paired that night with no
   rematch.
4. If I have a program in, I get exactly one match or the bye each night, and it's counted once,
   even if the server crashes.
5. My match is played from both sides of the same field, so the side that I start on can't decide it.
6. My replay shows the game that was scored, however old the night, and a rule that the teacher is
   told never ran fired in neither game.
7. No other student can read or change my program.
8. I'm paired by my whole record: no night is drawn until every earlier match has its score.
9. I don't get the bye while another entrant has played more matches since their own, unless theirs
   would add a rematch.
10. Practice never touches the tournament: my saved program, results, standing, pairing and byes are
    as if nobody had practised.
11. The same two programs on the same field number always play the same games, and a kept practice's
    replays and report show the games that were scored, whatever I save later.
12. No other student can see my practices or play against my program in theirs.
13. A showcase stays, even through a crash, until its match is drawn, the teacher replaces or cancels
    it, or one of the two is removed. It's never used for a second night.
14. Only the teacher can see or change the showcase.
15. A body with no rules never replaces my saved program.
16. Once the teacher's login has changed, no earlier login or token has a teacher's rights.
17. If nothing changes before the draw, the showcase is drawn exactly when its `outlook` was `meets`.

## Other rules that a user would notice
- One server is one class of at most 100 students, with one shared code. Removing a spare seat is
  the teacher's job, and a student's password can't be changed or reset.
- A teacher's name that differs only in capitals is the same name, so it isn't a change. A name that
  the teacher has given up is free for a student to take.
- A start that can't save a new login for the teacher, as on a failing disk, is refused.
- No night is ever deleted, and a new course starts on new data.
- "Faulty" covers both a mistake while running and a line that can't be read. So a program with a
  typo is saved and plays, and only a robot that reaches the bad line loses its turn.
- A body that's too long gets 413 even if it has no rules. An empty program that an earlier release
  saved still shows, plays and replays.
- A program plays every night until it's replaced or withdrawn. A night uses each program as it was
  when the night began, and isn't played if there are fewer than two.
- If the server is down at two, it plays one night when it's back, however many it missed.
- An extra night counts like any other, and is refused while matches are still being played. The
  night at two waits for them instead.
- For pairing and the bye, students are ranked by their points divided by their nights entered
  (matches and byes), with no rounding. No night yet counts as 0, and chance breaks ties. The
  standings go by total points.
- Avoiding a rematch comes before similar records, and before sharing out byes. If every pairing has
  a rematch, the night is played with the fewest, and those who have met least are paired first.
- The bye goes to the entrant who has played the most matches since their last bye, or in all if
  they've had none. Nights sat out add nothing and reset nothing. Among equals it goes to the lowest
  ranked, and someone who has never played a match comes last.
- A showcase's two students meet whatever their records, and the rest are paired as above. It waits
  only if one has no program, or if that night would have a rematch where the usual draw has none,
  or would give the bye to someone with fewer matches since their last than the usual draw does.
- So on a night that has to have a rematch, a showcase may add more. It may also leave the bye to a
  newcomer, in place of someone who has played no match since their own.
- A repeat of `PUT /showcase` under one `idempotency-key` gets the first one's `outlook`.
- A rule has run if its conditions held in either game of that night, even if its actions then lost
  the turn. A student with the bye has no list of rules that never ran.
- A match or a practice that was played before there was a `went_wrong` keeps `never_true`.
- Picking where there's no berry, or dropping away from home, wastes the turn but isn't a fault, so
  the rule's notes are kept.
- Division rounds toward zero, and capital letters make no difference.
- A removed student loses their account, program and practices. Their past matches, and the programs
  that played them, are kept for their opponents' replays, where they're "a former student".
- A line ends at LF or CR LF. It's blank if it has only spaces, even no-break or zero-width ones.
- Replays are played again from the saved seed and programs. So a change to the language or the game
  applies from the next night, and has to keep the old behavior for those already drawn.
- A replay's speed may depend on the rival's program.
- A practice keeps its own copy of both programs, even of the sample, and is replayed in the edition
  of the language that it was played in. `saved` is the program as it was when the request came.
- A practice's number is given when it's saved, so a refusal takes none. Numbers are never reused,
  but a student who is removed and joins again starts from 1.
- A practice's `lost_turns` puts an endless turn under the last rule that said `again`, as its replay
  does.
- A practice's query ignores names that it doesn't know.
- A repeat of a practice under one `idempotency-key` gets the first one's report and takes no number.
  It gets 404 once that practice is no longer kept.
- A student has one practice played at a time. Another waits up to 5 seconds for its turn, and then
  gets 429. There's no limit on how many are sent one after another.
