# Robots Between Classes

An HTTP service that runs a nightly tournament for one class. Each student writes a short list of
rules for a team of three berry-gathering robots. At two each morning the service checks the
programs, pairs students with similar records and plays the matches. Students get replays that show
which rule fired, and the teacher sees the rules that never ran. Students can also
[practise](#practising) at any time, and the teacher can
[pick a match to show in class](#picking-a-match-to-show-in-class).

## Running it

    stet build
    CLASS_CODE=blackberry-jam TEACHER_NAME=teacher TEACHER_PASSWORD='a long password' tmp/main

Students need `CLASS_CODE` to join. `TIME_ZONE` is a name such as Europe/Berlin, and is UTC if it's
unset. `HOST`, `PORT` and `DATA` are 127.0.0.1, 8080 and data/ unless you set them.

This joins two students, gives each [a program](examples/forager.txt), and plays a night at once:

    url=127.0.0.1:8080
    token() { python3 -c 'import json, sys; print(json.load(sys.stdin)["token"])'; }
    for name in bo ann; do
      form='{"name": "'$name'", "password": "a long password", "class_code": "blackberry-jam"}'
      student="Authorization: Bearer $(curl -s $url/join --json "$form" | token)"
      curl -s $url/program -T examples/forager.txt -H "$student"
    done

    form='{"name": "teacher", "password": "a long password"}'
    teacher="Authorization: Bearer $(curl -s $url/login --json "$form" | token)"
    curl -s -X POST $url/nights -H "$teacher"; sleep 2

    curl -s $url/results/1/games/1 -H "$student" | python3 -m json.tool
    curl -s $url/results/1/games/1/turns/9/robots/2 -H "$student" | python3 -m json.tool
    curl -s $url/nights/1 -H "$teacher" | python3 -m json.tool

| Who | Request | What it does |
|-|-|-|
| Anyone | `POST /join`, `POST /login` | Returns a bearer token |
| Signed in | `POST /logout`, `GET /standings` | |
| Student | `PUT /program` | Saves the body as their program, and lists its problems |
| | `GET /program`, `DELETE /program` | Shows it, or withdraws it to sit nights out |
| | `GET /results` | Their nights, newest first |
| | `GET /results/:night` | The score, the program's problems, and its rules that never ran |
| | `GET /results/:night/games/:number` | The replay of game 1 or 2 |
| | `GET /results/:night/games/:number/turns/:turn/robots/:robot` | One decision: what the robot knew, and why each rule was skipped or fired |
| | `POST /practice` | Plays the body at once, without saving it as their program |
| | `GET /practice`, `GET /practice/:practice` | Their practices, newest first, or one's report |
| | `GET /practice/:practice/matches/:match/games/…` | A practice's replays and decisions, as for a night |
| Teacher | `GET /students`, `DELETE /students/:id` | Lists or removes students |
| | `GET /students/:id/program` | A student's program |
| | `GET /students/:id/results/:night/games/…` | A student's replays and decisions, as above |
| | `GET /students/:id/practice`, `GET /students/:id/practice/…` | A student's practices, as above |
| | `GET /nights`, `GET /nights/:night` | The nights, and each student's rules that never ran |
| | `POST /nights` | Plays an extra night now |
| | `PUT /showcase`, `GET /showcase`, `DELETE /showcase` | Picks two students to meet, shows the pick, or cancels it |

**Send a program with curl's `--data-binary` or `-T`, and never `-d`,** which takes out its line
ends. A body that's empty, or has only blank lines and comments, gets 400 (`no_rules`) from
`PUT /program` and `POST /practice`, and changes nothing. But lost line ends can still hide some
rules behind a comment, with no problem listed, so check the `rule_count` when you save.

`GET /results` and `GET /nights` come in pages: pass a reply's `next` as `?from=`.

A game's replay shows a `rule` of more than 200 characters (code points) as its first 200 and "…".
The whole rule plays, and every other reply shows it whole.

A decision has three pictures of the 25 squares that the robot could see. `saw` has the robot as `@`
and its teammates as `F`, and `chalk` has its team's marks. `ground` leaves out robots and chalk:
`#` is a wall or past the edge, `*` is berries, `:` is your home, and `.` is anything else.

## Practising

One match can't tell you whether a change helped, so try it over many. With `$url` and `$student` as
above, this plays a program against the sample forager, and then against the one that you've saved:

    cp examples/forager.txt mine.txt    # Now change it.
    curl -s $url/practice --data-binary @mine.txt -H "$student" | python3 -m json.tool
    curl -s "$url/practice?opponent=saved&matches=20" --data-binary @mine.txt -H "$student"

    curl -s $url/practice -H "$student"
    curl -s $url/practice/1/matches/3/games/1 -H "$student" | python3 -m json.tool
    curl -s $url/practice/1/matches/3/games/1/turns/9/robots/2 -H "$student" | python3 -m json.tool

| In the query | Can be | If it's left out |
|-|-|-|
| `opponent` | `forager` ([the sample](examples/forager.txt)), `idle` (`always wait`), or `saved` (your own saved program, or 409 if you have none) | `forager` |
| `matches` | 1 to 20 | 10 |
| `field` | The first match's field. Each later match takes the next, up to 9,999 | 1 |

A field's number fixes its layout and its luck, so the same two programs always play the same games
on it. Compare two versions on the same fields, and then try some others, since a night draws its
field by chance. A match is played as at night, and you have the field's west side in game 1.

The report has your totals (`won`, `drew`, `lost`, `berries` and `opponent_berries`), each of the
`matches`, your `source` and its `problems`, and the rules that `never_ran` in any game.
`lost_turns` has each line that cost your robots a turn, with a `count`, and the `match`, `game`,
`turn` and `robot` of the `first`, so that you can look up that decision.

Practice counts for nothing in the tournament, and only you and the teacher can see it. To enter the
program, save it with `PUT /program`. Your newest 20 practices are kept.

**You have one practice played at a time.** One that you send meanwhile waits for its turn, and gets
429 (`still_practising`) if that takes over 5 seconds. Send as many as you like one after another.
An ordinary practice takes about 10 ms, and 20 matches between the slowest programs about 3 seconds.

## For the teacher

**The class code is shared.** One server is one class, and anyone who has the code can join it. They
can take several of its 100 seats under other names, or join again after you remove them. Look for
spare seats in `GET /students`, and remove each with `DELETE /students/:id`. To keep someone out,
restart with a new `CLASS_CODE`, which leaves those who have joined as they are. A student's
password can't be changed or reset, so one who forgets theirs has to be removed, and join with a new
record.

**To change your own login, restart with a new `TEACHER_PASSWORD` or `TEACHER_NAME`.** Those two are
then the teacher's only login, even if the name was used before, and every earlier teacher's login
and token gets 401. The class's data and students' tokens are untouched. If neither has changed, you
stay signed in, except on the first start with data from a release that couldn't do this.

No account changes if either setting is missing or unusable, or if the name is a student's. The
server then logs a warning and starts, **and the old login still works,** so try it after a change.
With no accounts yet, it refuses to start instead, unless `TEACHER_NAME` is missing. A password
needs at least 8 characters, and can't be a well-known one or have a line break.

**The nights only grow.** Every night is kept, with a copy of each program that was entered, even
after its student is removed. A full class with the longest programs adds about 1 MB a night, in
memory and again on disk. Start each new course on new data, by setting `DATA` to an empty folder.

**Practices take a fixed amount of room.** One takes at most about 40 KB of memory and 30 KB of
disk, so a full class's 2,000 take about 80 MB and 60 MB. Allow several times that on disk, where
older ones stay until the server tidies its files. Removing a student deletes their practices.

### Picking a match to show in class

A replay makes a good lesson when the two programs take different approaches, so you can ask for
that match, as the showcase. With `$url` and `$teacher` as above:

    curl -s $url/students -H "$teacher"    # Set $one and $other to two of these ids.
    curl -s -X PUT $url/showcase --json '{"students": ["'$one'", "'$other'"]}' -H "$teacher"

    curl -s -X POST $url/nights -H "$teacher"; sleep 2    # Or wait for the night at two.
    curl -s $url/showcase -H "$teacher"                   # This is 404 once they've been drawn.
    curl -s $url/students/$one/results/2/games/1 -H "$teacher"    # The replay, if that was night 2

The two meet on the next night that's drawn, and the bye and the other pairs are settled among the
rest. It's an ordinary match that counts, and students can't see that you picked it. There's one
showcase at a time, so a new pick replaces it. `DELETE /showcase` cancels it, and so does removing
either student. Anything but two different ids gets 400, and an id that isn't a student's gets 404.

**A showcase may have to wait** for a later night. `GET /showcase` then still has it, and the night
is drawn as though there were none. So look at the `outlook` in the reply to `PUT /showcase` or
`GET /showcase`. It says what the next draw would do, given the programs that are in now, and counts
matches that are still being played. It's `meets`, or else the first of these reasons to wait:
- `no_program`: One of the two has no program in.
- `rematch`: It would cause a rematch, theirs or anyone else's, and the class could be paired with
  none. **So pick two who haven't met,** or they'll wait until a rematch can't be avoided, which can
  take weeks. For two who have, you can show their earlier match.
- `bye`: It would give someone the bye out of turn, ahead of a student who has played more matches
  since their own, as when one of your two is due the bye.

## The game

    : . . . . . . . . . . . * * .      1 2 3  your robots
    : . . . . . . . # * . . * . .      R      a rival's robot
    1 . . . . . . . * . . * # * R      *      one to three berries
    : . . . . . # * # * . . . . .      #      a wall
    2 * . * . . . . . . . . . . R      +      your team's chalk
    : . * * . . . # * * . . . . .      :      your home
    3 . * . . . . * * * . . . . R
    : . # * . # . * * * . . # . .
    : * . . . . . . . * . . . . .

A game lasts 100 turns. A robot picks one berry a turn, carries up to three, and scores by dropping
them at home. A match is two games on one field, one from each side, and whoever delivers more in
all wins. A win is worth 2 points, and a draw or a bye 1. Your robots and your replays always have
home in the west, so one program works from both sides.

All six robots decide, and then all act. A robot can step only onto a square that was empty when the
turn began and that no other robot is stepping onto. Otherwise it stays put, and has `bumped`.

## The rules that you write

    # A comment runs to the end of its line.
    if here is berry and carrying < 3 then mark 1, pick
    if see berry then move toward berry
    always move randomly

Each turn, each robot reads from the top, and the first rule that fits fires. If none does, it
waits. A program has at most 100 lines and 8,000 bytes. Pasted text can have invisible or
look-alike characters, so a message about a word names its first one outside printable ASCII.

| Condition | Is true if |
|-|-|
| `here is THING`, or `north`, `east`, `south` or `west` for `here` | That square has or is the thing |
| `see THING` | Some other square within two in every direction does |
| `bumped` | Its move last turn was blocked |
| `NUMBER = NUMBER`, or `!=`, `<`, `<=`, `>`, `>=` | The numbers compare that way |

Join conditions with `and`, and reverse one with `not`. A THING is `berry`, `wall` (or the field's
edge), `home`, `friend`, `rival`, `chalk` or `free`.

A NUMBER is one of these, or two joined by `+`, `-`, `*`, `/` or `%`: a whole number from -999 to
999; `a`, `b`, `c` or `d`, which each robot remembers for one game, starting at 0; `carrying`;
`turn`; `robot` (1 to 3); `dice` (1 to 6, rolled once a turn); and `chalk` or `chalk north`, the
mark on that square.

After `then` or `always` come any notes, each followed by a comma, and then one ending.

| Note | |
|-|-|
| `set a to NUMBER` | Remembers it |
| `mark NUMBER` | Chalks 1 to 9 on this square for teammates. 0 rubs it out |

| Ending | |
|-|-|
| `move north`, `east`, `south` or `west` | Tries one step |
| `move toward THING` | Steps toward the nearest other square that has it. If the way is blocked, it steps to any free square, even backward, but waits if that nearest square is next to it |
| `move toward home` | Steps west, or north or south if that's blocked, and waits once it's there. Home needn't be in sight |
| `move randomly` | Steps to a free square |
| `pick`, `drop`, `wait` | Picks a berry, delivers all that it carries, or does nothing |
| `again` | Reads from the top again in the same turn |

A robot loses its turn, with all that it noted in that turn, if it reaches a line that can't be
read, divides by zero, works out a number past 999 or -999, marks something other than 0 to 9, moves
toward something that it can't see, or has no action after 20 passes through its rules.

A result, the teacher's report and a practice list the rules that `never_ran`, each with a `why`.

| `why` | The rule |
|-|-|
| `unreadable` | Can't be read |
| `went_wrong` | Has conditions that lost a robot at least one turn, as by dividing by zero |
| `never_reached` | Was never looked at, since every turn ended above it |
| `never_true` | Was looked at, and never fitted |

## What's proved, and what isn't

### Proved, for every program and field
- Reading a program and playing a turn never crash or run forever. A robot makes at most 20 checks
  for each line of its program, and a game stops after 100 turns. A match ends too, and could crash
  only in making its field or in counting its rules and forfeits, which are only tested.
- A robot loses its turn for just the mistakes listed above. Otherwise it makes the notes and takes
  the ending of the first rule that fits ([src/rulebook.stet](src/rulebook.stet)). `move toward` and
  `move randomly` either wait or try a free square. Which they choose, how the program's text is
  read, and what the robot senses are only tested.
- Each robot decides by its own team's program, from the game as the turn began. Then they all
  move, pick, drop, chalk and score by rules that take no account of their order, and nothing else
  changes ([src/turn_rules.stet](src/turn_rules.stet)).
- No two robots are ever on the same square, and no turn makes or loses a berry.
- A robot that forfeits keeps its square, its numbers and its berries, and the berries and chalk
  under it stay as they were. The others fare just as if it had waited.
- The score that's saved for a student is what the program that they entered that night delivered,
  from the west in one game and from the east in the other, on one field. Who was drawn first makes
  no difference to either total, and the win is filed under whoever has the larger. Adding up the
  standings, and the result that a reply shows, are only tested.
- Your robots' turns and your picture of the field depend on the actions that your rival's robots
  choose, and not on the rules, numbers, chalk or forfeits behind them. That the server's replies
  keep those secret is only tested.
- A practice match's score is what its two programs deliver from both sides of its field, and later
  matches don't change it. That the programs and the field are those that were asked for, and that
  a replay opens that match, are only tested.
- The `saved` opponent that's looked up for a student is their own saved program.
- `PUT /program` saves nothing unless a rule, readable or not, was found in the body. Which lines
  count as blank or as comments, and that a practice is refused too, are only tested.

### Proved of the pairing
**These suppose that the graph library finds a way to pair everyone whenever there is one,** and
that the server reads its answer correctly. That's only tested, on graphs of up to 100.
- A night has no rematch if the students with a program could be paired with none, given all the
  saved matches. That holds with a showcase too.
- The next three are proved of the step that chooses the pairs, and not of the night that's saved.
  It's only tested that this step is given the showcase and each student's count of matches, and
  that its choice is the one that's saved.
  - With or without a showcase, nobody gets the bye ahead of an entrant who has played more matches
    since their own, if that entrant's bye would leave the night with no rematch.
  - A showcase's two are paired if they can meet on a night with no rematch and no bye out of turn.
    If they aren't paired, the pairs and the bye are as they'd be with no showcase.
  - The two are paired if the outlook is `meets`, and otherwise the night is paired as with no
    showcase. That's for an outlook taken from the same records, with ties broken the same way.

### Proved of the saved data
These, and the rule about rematches above, take the store's tables and indexes on trust. They're
about what a change saves. That drawing a night or saving a score never crashes is only tested.
- No route or job breaks these rules, which are also checked at every change:
  - Each program is entered in a new night as it stands, and gets one match or the bye. That nobody
    else is entered, such as a student who has withdrawn or been removed, is only tested.
  - No night is drawn until every earlier match has its score.
  - Once a night is drawn, its pairs, its bye and each program that was entered stay as they are.
  - A match is drawn with no score, and its score never changes once it's saved. The job that plays
    a match keeps that by checking, on every call, that it has no score yet.
  - Students enroll themselves, and only the teacher removes them.
  - Only someone in the class has a program.
  - Only its student changes a program, unless the teacher removes them from the class.
  - A change that saves a practice changes no student, program, night, entry, match or showcase.
  - Only its student adds a practice. It never changes, and stays until they have the one that's
    numbered 20 higher, or are removed. A removed student has no practices left.
  - The change that draws a showcase's match ends the showcase, and any other night leaves it as it
    is. Apart from that, only the teacher changes it.
  - Both of a showcase's students are in the class, so it can't outlast the removal of either.
- Every match belongs to a night and has both its programs, in any data that this server wrote.

### Only checked as the server runs
- A class has at most 100 students.
- A replay ends with the score that was saved, or it isn't shown.

### Only tested
- That a night with no showcase has the fewest rematches when some can't be avoided. This is
  compared with trying every pairing for up to ten students, and with a count made by algebra for up
  to 100.
- That students get the nearest opponent by points a night, who gets the bye among equals or when a
  rematch can't be avoided, and the standings. Seasons of up to 18 nights, in which students join
  late, sit out and are removed, are compared with a plain model.
- That a showcase goes ahead on a night that has to have a rematch, unless the bye would be out of
  turn. It may then add more rematches. This is compared with trying every pairing for up to eight
  students.
- That a showcase is drawn just when the `outlook` in its reply was `meets`, however ties are broken
  and unfinished matches end, and which reason it gives otherwise.
- That only the teacher's latest login has a teacher's rights. Runs of restarts, joins and removals
  are compared with a plain model, and a start that changes the login is tried with faults.
- A showcase's replies and refusals, that students aren't shown it, that the rest are paired by
  rank, and that it outlasts a crash or the removal of a third student.
- How a program's text is read, what a robot senses, which free square it chooses, and making the
  field.
- The count of a student's forfeits, the rules and sentences in a replay, and that the rules
  reported as never run are those that no replay shows firing, with the `why` that the replays show.
- That a replay cuts long rules and is under 500 KB, and that a decision's `ground` is the field
  around the robot, for generated programs.
- That no reply has another student's rules, numbers or chalk. Replays are compared for generated
  pairs of rivals that act alike, and the server's replies for one such pair. The compiler limits
  which functions open a stored program, but a replay has to open both. How long a replay takes does
  depend on the rival's program.
- That old matches still replay. [57 matches](src/golden/matches.txt) are pinned turn for turn. They
  use every word of the language, every kind of forfeit, and 20 lines that can't be read.
- That standings, pairing and the bye take no account of practices, that no reply shows a practice
  to a classmate, and a practice's numbering, refusals and survival of a crash.
- A practice's report. For generated programs, its scores, lost turns and rules that never ran are
  compared with a count from its replays.
- That the largest practice takes under 10 seconds, and that a classmate waits under 2 and a full
  night finishes while one student keeps 40 of them waiting.
- The schedule, the refusals while a night is being played, crashes and disk faults in the middle of
  one, and a full class of 100 with the slowest programs, whose night takes under a minute.
