# Notes

## Open questions about the spec
None.

## Rules that must always hold
1. No two robots ever end a turn on the same square, and no robot gains by being first in a list.
2. A faulty or endless program costs its robot that turn, and nothing else: the other robots, the
   match and the night go on.
3. I don't meet the same student again if the class could have been paired that night with no
   rematch.
4. If I have a program in, I get exactly one match or the bye each night, and it's counted once,
   even if the server crashes.
5. My match is played from both sides of the same field, so the side that I start on can't decide it.
6. My replays and reports show the games that were scored, however old the night or the kept
   practice, and whatever I save later. A rule that's reported as never run fired in none of them,
   and the same two programs on the same field number always play the same games.
7. No other student can read or change my program, see my practices, or practise against my program.
8. I'm paired by my whole record: no night is drawn until every earlier match has its score.
9. I don't get the bye while another entrant has played more matches since their own (or in all, if
   they've had none), unless theirs would add a rematch. Nights sat out add nothing and reset
   nothing. Among equals it goes to the lowest ranked who isn't in that night's showcase, and last
   to someone who has never played a match.
10. Practice never touches the tournament: my saved program, results, standing, pairing and byes are
    as if nobody had practised.
11. A showcase stays, even through a crash, until its match is drawn, the teacher replaces or cancels
    it, or one of the two is removed. It's never used for a second night.
12. Only the teacher can see or change the showcase.
13. If nothing changes before the draw, the showcase is drawn exactly when its `outlook` was `meets`.
14. A body with no rules never replaces my saved program.
15. Once the teacher's login has changed, no earlier login or token has a teacher's rights.

## Other rules that a user would notice
### Accounts
- Names can look alike. A student may join as "a former student", or as "аnn" with a Cyrillic "а"
  when there's already an "ann", and results and standings show only names.
- A teacher's name that differs only in capitals is the same name, so it isn't a change. A name that
  the teacher has given up is free for a student to take.
- A start that can't save a new login for the teacher, as on a failing disk, is refused.
- A removed student loses their account and program. Their past matches stay in their opponents'
  results and replays, where they're "a former student".

### Programs
- A program with a line that can't be read is saved, and plays. A body that's too long gets 413,
  even if it has no rules.
- A line ends at LF or CR LF. It's blank if it has only spaces, even no-break or zero-width ones.
- Division rounds toward zero, and capital letters make no difference.
- Picking where there's no berry, or dropping away from home, wastes the turn but isn't a fault, so
  the rule's notes are kept.
- A rule has run if its conditions held in either game, even if its actions then lost the turn. A
  student with the bye has no list of rules that never ran.
- A change to the language or the game applies only to later nights and practices. So those from
  before there was a `went_wrong` say `never_true` in its place.

### Nights
- A program plays every night until it's replaced or withdrawn. A night uses each program as it was
  when the night began, and isn't played if there are fewer than two.
- If the server is down at two, it plays one night when it's back, however many it missed.
- An extra night counts like any other, and is refused while matches are still being played. The
  night at two waits for them instead.
- For a draw, students are ranked by their points divided by their nights entered (matches and
  byes), with no rounding. No night yet counts as 0, and chance breaks ties. The standings go by
  total points.
- If every pairing has a rematch, the night is played with the fewest, whatever the records, and
  those who have met least are paired first. A showcase may add more on such a night.
- A repeat of `PUT /showcase` under one `idempotency-key` gets the first one's `outlook`.

### Practices
- The `saved` opponent is the program as it was when the request came.
- A practice's number is given when it's saved, so a refusal takes none. Numbers are never reused,
  but a student who is removed and joins again starts from 1.
- A practice's `lost_turns` puts an endless turn under the last rule that said `again`, as its replay
  does.
- A practice's query ignores names that it doesn't know.
- A repeat of a practice under one `idempotency-key` gets the first one's report and takes no number.
  It gets 404 once that practice is no longer kept.
