# Notes

## Open questions about the spec
- **What does "faulty" cover?** Taken to mean both a mistake while running, such as dividing by
  zero, and a line that can't be read. So a program with a typo is saved and plays, and only a robot
  that reaches the bad line loses its turn. The student is told about the line as they submit it.
- **What if every pairing has a rematch?** The night is still played, with as few rematches as
  possible.
- **Who is in the class?** One server is one class. Students join with a code that the teacher
  hands out.

## Rules that must always hold
1. No two robots ever end a turn on the same square, and no robot gains by being first in a list.
2. A faulty or endless program costs its robot that turn, and nothing else: the other robots, the
   match and the night go on.
3. I don't meet the same student again if the class could have been paired that night with no
   rematch.
4. If I have a program in, I get exactly one match or the bye each night, and it's counted once,
   even if the server crashes.
5. My match is played from both sides of the same field, so the side that I start on can't decide it.
6. My replay shows the game that was scored, and a rule that the teacher is told never ran fired in
   neither game.
7. No other student can read or change my program.
