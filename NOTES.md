# Notes

## Open questions about the spec
- **What does "faulty" cover?** Taken to mean both a mistake while running, such as dividing by
  zero, and a line that can't be read. So a program with a typo is saved and plays, and only a robot
  that reaches the bad line loses its turn. The student is told about the line as they submit it.
- **What if every pairing has a rematch?** The night is still played, with as few rematches as
  possible.
- **Who is in the class?** One server is one class. Students join with a code that the teacher
  hands out. A forgotten password has no cure yet, other than being removed and joining again with
  a new record. Anyone with the code can take several seats, or join again after being removed,
  until the server is restarted with a new one. The alternative is an invitation for each student.
- **Should a late joiner catch up on byes?** The bye goes to whoever has had fewest, so once they've
  met everyone, they take it night after night until they're level. In a class of three, one who
  came after 15 nights played twice and then had seven byes running. The alternative is to give it
  to whoever has gone longest without one.
- **What's a "similar record"?** Taken to be total points, so a late joiner who has won all three of
  their matches ranks with someone who has won three of twenty. The alternative is points a night.
- **When does a course end?** Nothing is ever deleted, and a full class with the longest programs
  adds about 1 MB of memory a night. The alternative is to drop old nights' replays.
- **Should a decision show what's under a robot?** A picture has one symbol a square, so a robot
  hides a berry or home, and `here is berry` can fire with no berry shown. The alternative is a
  picture of the berries, like the one of the chalk.
- **Does it matter that a replay's speed hints at the rival's program?** It takes about 4 ms against
  the lightest and 70 ms against the heaviest. The alternative is to store each game's moves.

## Rules that must always hold
1. No two robots ever end a turn on the same square, and no robot gains by being first in a list.
2. A faulty or endless program costs its robot that turn, and nothing else: the other robots, the
   match and the night go on.
3. I don't meet the same student again if the class could have been paired that night with no
   rematch.
4. If I have a program in, I get exactly one match or the bye each night, and it's counted once,
   even if the server crashes.
5. My match is played from both sides of the same field, so the side that I start on can't decide it.
6. My replay shows the game that was scored, and a rule that the teacher is told never ran fired in
   neither game.
7. No other student can read or change my program.
8. I'm paired by my whole record: no night is drawn until every earlier match has its score.

## Other rules that a user would notice
- A class has at most 100 students.
- A program plays every night until it's replaced or withdrawn. A night uses each program as it was
  when the night began, and isn't played if there are fewer than two.
- If the server is down at two, it plays one night when it's back, however many it missed.
- An extra night counts like any other, and is refused while matches are still being played. The
  night at two waits for them instead.
- Avoiding a rematch comes before similar records, and before sharing out byes. Once rematches can't
  be avoided, those who have met least are paired first. Chance breaks ties in points.
- The bye goes to the lowest ranked of those who've had fewest, and last to someone who has never
  played.
- A rule has run if its conditions held in either game of that night, even if its actions then lost
  the turn. A student with the bye has no list of rules that never ran.
- A rule that never ran is `unreadable`, `never_reached` or `never_true`. The last includes one
  whose conditions always went wrong, as by dividing by zero.
- Picking where there's no berry, or dropping away from home, wastes the turn but isn't a fault, so
  the rule's notes are kept.
- Division rounds toward zero, and capital letters make no difference.
- A removed student loses their account and program. Their past matches, and the programs that
  played them, are kept for their opponents' replays, where they're "a former student".
- A line ends at LF or CR LF. It's blank if it has only spaces, even no-break or zero-width ones.
- Replays are played again from the saved seed and programs. So a change to the language or the game
  applies from the next night, and has to keep the old behavior for those already drawn.
