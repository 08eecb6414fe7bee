# Robots Between Classes

This is an HTTP service that runs a nightly tournament for one class of beginning programmers. Each
student writes [a short list of rules](#the-rules-that-you-write) for a team of three
berry-gathering robots. At two each morning the service checks the programs, pairs students with
similar records and plays the matches. Students get replays that show which rule fired, and the
teacher sees the rules that never ran. Students can also [practise](#practising) at any time, and
the teacher can [pick a match to show in class](#picking-a-match-to-show-in-class). The last section
says [what's proved, and what's only tested](#whats-proved-and-whats-only-tested).

## Playing a first night

You need `stet`, bash, curl 7.82 or later, and python3. Run all of this in one terminal, from the
project's top folder. First build the server, and start it in the background on throwaway data:

    stet build
    data=$(mktemp -d)
    CLASS_CODE=blackberry-jam TEACHER_NAME=teacher TEACHER_PASSWORD='a long password' \
      DATA=$data/class tmp/main >$data/log 2>&1 &
    server=$! url=127.0.0.1:8080
    curl -s --retry 10 --retry-connrefused -o /dev/null $url/healthz

Ann and Bo join, and each saves a program. Ann's is [the example forager](examples/forager.txt), and
Bo's never picks a berry. The teacher then plays a night at once, without waiting for two o'clock:

    field() { python3 -c 'import json, sys; print(json.load(sys.stdin)[sys.argv[1]])' $1; }
    sign_in() { echo "Authorization: Bearer $(curl -s $url/$1 --json "{$2}" | field token)"; }
    password='"password": "a long password"' code='"class_code": "blackberry-jam"'
    ann=$(sign_in join "\"name\": \"ann\", $password, $code")
    bo=$(sign_in join "\"name\": \"bo\", $password, $code")
    teacher=$(sign_in login "\"name\": \"teacher\", $password")

    curl -s -o /dev/null $url/program -X PUT --data-binary @examples/forager.txt -H "$ann"
    curl -s -o /dev/null $url/program -X PUT --data-binary $'always wait\nalways pick' -H "$bo"
    curl -s -o /dev/null $url/nights -X POST -H "$teacher"; sleep 2

Now see who won, which of Bo's rules never ran, and what his first robot did on turn 9:

    curl -s $url/standings -H "$ann" | field standings
    curl -s $url/results/1 -H "$bo" | field never_ran
    curl -s $url/results/1/games/1/turns/9/robots/1 -H "$bo" | field steps

That prints:

    [{'name': 'ann', 'points': 2, 'won': 1, 'drew': 0, 'lost': 0, 'byes': 0}, {'name': 'bo', 'points': 0, 'won': 0, 'drew': 0, 'lost': 1, 'byes': 0}]
    [{'line': 2, 'text': 'always pick', 'why': 'never_reached'}]
    [{'line': 1, 'rule': 'always wait', 'verdict': 'Fired.'}]

A whole game's replay, at `/results/1/games/1`, has a picture of each of its 100 turns. The examples
below go on in the same terminal. When you're done, stop the server with `kill $server`.

For a real class, choose your own `CLASS_CODE`, which students need to join, and your own password.
`DATA` is the folder that keeps the class's data, and is data/ if it's unset. `TIME_ZONE` is a name
such as Europe/Berlin, and is UTC if it's unset. `HOST` and `PORT` are 127.0.0.1 and 8080 unless you
set them.

## The requests

| Who | Request | What it does |
|-|-|-|
| Anyone | `POST /join`, `POST /login` | Returns a bearer token |
| Signed in | `POST /logout`, `GET /standings` | Ends that token, or shows the class's table |
| Student | `PUT /program` | Saves the body as their program, and lists its problems |
| | `GET /program`, `DELETE /program` | Shows it, or withdraws it to sit nights out |
| | `GET /results` | Their nights, newest first |
| | `GET /results/:night` | The score, the program's problems, and its rules that never ran |
| | `GET /results/:night/games/:number` | The replay of game 1 or 2 |
| | `GET /results/:night/games/:number/turns/:turn/robots/:robot` | One decision: what the robot knew, and why each rule was skipped or fired |
| | `POST /practice` | Plays the body at once, without saving it as their program |
| | `GET /practice`, `GET /practice/:practice` | Their practices, newest first, or one's report |
| | `GET /practice/:practice/matches/:match/games/…` | A practice's replays and decisions, as for a night |
| Teacher | `GET /students`, `DELETE /students/:id` | Lists or removes students |
| | `GET /students/:id/program` | A student's program |
| | `GET /students/:id/results/:night/games/…` | A student's replays and decisions, as above |
| | `GET /students/:id/practice`, `GET /students/:id/practice/…` | A student's practices, as above |
| | `GET /nights`, `GET /nights/:night` | The nights, and each student's rules that never ran |
| | `POST /nights` | Plays an extra night now |
| | `PUT /showcase`, `GET /showcase`, `DELETE /showcase` | Picks two students to meet, shows the pick, or cancels it |

**Send a program with curl's `--data-binary` or `-T`, and never `-d`,** which takes out its line
ends. A body that's empty, or has only blank lines and comments, gets 400 (`no_rules`) from
`PUT /program` and `POST /practice`, and changes nothing. But lost line ends can still hide some
rules behind a comment, with no problem listed, so check the `rule_count` when you save.

`GET /results` and `GET /nights` come in pages: pass a reply's `next` as `?from=`.

A game's replay shows a `rule` of more than 200 characters (code points) as its first 200 and "…".
The whole rule plays, and every other reply shows it whole.

A decision has three pictures of the 25 squares that the robot could see. `saw` has the robot as `@`
and its teammates as `F`, and `chalk` has its team's marks. `ground` leaves out robots and chalk:
`#` is a wall or past the edge, `*` is berries, `:` is your home, and `.` is anything else.

## Practising

One match can't tell you whether a change helped, so try it over many. Here Ann plays a changed
program against the forager, and then against the one that she has saved. She counts her wins, and
looks at one decision:

    sed 's/dice > 3/dice > 1/' examples/forager.txt >$data/mine.txt
    curl -s $url/practice --data-binary @$data/mine.txt -H "$ann" | field won
    curl -s "$url/practice?opponent=saved&matches=20" --data-binary @$data/mine.txt -H "$ann" |
      field won
    curl -s $url/practice/1/matches/3/games/1/turns/9/robots/2 -H "$ann" | field outcome

| In the query | Can be | If it's left out |
|-|-|-|
| `opponent` | `forager` ([the example](examples/forager.txt)), `idle` (`always wait`), or `saved` (your own saved program, or 409 if you have none) | `forager` |
| `matches` | 1 to 20 | 10 |
| `field` | The first match's field. Each later match takes the next, up to 9,999 | 1 |

A field's number fixes its layout and its luck, so the same two programs always play the same games
on it. Compare two versions on the same fields, and then try some others, since a night draws its
field by chance. A match is played as at night, and you have the field's west side in game 1.

The report has your totals (`won`, `drew`, `lost`, `berries` and `opponent_berries`), each of the
`matches`, your `source` and its `problems`, and the rules that `never_ran` in any game.
`lost_turns` has each line that cost your robots a turn, with a `count`, and the `match`, `game`,
`turn` and `robot` of the `first`, so that you can look up that decision.

Practice counts for nothing in the tournament, and only you and the teacher can see it. To enter the
program, save it with `PUT /program`. Your newest 20 practices are kept.

**You have one practice played at a time.** One that you send meanwhile waits for its turn, and gets
429 (`still_practising`) if that takes over 5 seconds. Send as many as you like one after another.
An ordinary practice takes about 10 ms, and 20 matches between the slowest programs about 3 seconds.

## For the teacher

**The class code is shared.** One server is one class, and anyone who has the code can join it. They
can take several of its 100 seats under other names, or join again after you remove them. Look for
spare seats in `GET /students`, and remove each with `DELETE /students/:id`. To keep someone out,
restart with a new `CLASS_CODE`, which leaves those who have joined as they are. A student's
password can't be changed or reset, so one who forgets theirs has to be removed, and join with a new
record.

**To change your own login, restart with a new `TEACHER_PASSWORD` or `TEACHER_NAME`.** Those two are
then the teacher's only login, even if the name was used before, and every earlier teacher's login
and token gets 401. The class's data and students' tokens are untouched. If neither has changed, you
stay signed in, except on the first start with data from a release that couldn't do this.

No account changes if either setting is missing or unusable, or if the name is a student's. The
server then logs a warning and starts, **and the old login still works,** so try it after a change.
With no accounts yet, it refuses to start instead, unless `TEACHER_NAME` is missing. A password
needs at least 8 characters, and can't be a well-known one or have a line break.

**The nights only grow.** Every night is kept, with a copy of each program that was entered, even
after its student is removed. A full class with the longest programs adds about 1 MB a night, in
memory and again on disk. Start each new course on new data, by setting `DATA` to an empty folder.

**Practices take a fixed amount of room.** One takes at most about 40 KB of memory and 30 KB of
disk, so a full class's 2,000 take about 80 MB and 60 MB. Allow several times that on disk, where
older ones stay until the server tidies its files. Removing a student deletes their practices.

### Picking a match to show in class

A replay makes a good lesson when the two programs take different approaches, so you can ask for
that match, as the showcase. This picks the first two students in the class, and plays a night:

    ids=$(curl -s $url/students -H "$teacher" |
      python3 -c 'import json, sys; print(*(s["id"] for s in json.load(sys.stdin)["students"]))')
    read one other _ <<<"$ids"
    pick="{\"students\": [\"$one\", \"$other\"]}"
    curl -s $url/showcase -X PUT --json "$pick" -H "$teacher" | field outlook    # meets

    curl -s -o /dev/null $url/nights -X POST -H "$teacher"; sleep 2    # Or wait until two.
    curl -s $url/students/$one/results/2/games/1 -H "$teacher" | field opponent    # bo

The two meet on the next night that's drawn, and the bye and the other pairs are settled among the
rest. It's an ordinary match that counts, and students can't see that you picked it. Once it's
drawn, `GET /showcase` gets 404. There's one showcase at a time, so a new pick replaces it.
`DELETE /showcase` cancels it, and so does removing either student. Anything but two different ids
gets 400, and an id that isn't a student's gets 404.

**A showcase may have to wait** for a later night. `GET /showcase` then still has it, and the night
is drawn as though there were none. So look at the `outlook` in the reply to `PUT /showcase` or
`GET /showcase`. It says what the next draw would do, given the programs that are in now, and counts
matches that are still being played. It's `meets`, or else the first of these reasons to wait:
- `no_program`: One of the two has no program in.
- `rematch`: It would cause a rematch, theirs or anyone else's, and the class could be paired with
  none. **So pick two who haven't met,** or they'll wait until a rematch can't be avoided, which can
  take weeks. For two who have, you can show their earlier match.
- `bye`: It would give someone the bye out of turn, ahead of a student who has played more matches
  since their own, as when one of your two is due the bye.

## The game

    : . . . . . . . . . . . * * .      1 2 3  your robots
    : . . . . . . . # * . . * . .      R      a rival's robot
    1 . . . . . . . * . . * # * R      *      one to three berries
    : . . . . . # * # * . . . . .      #      a wall
    2 * . * . . . . . . . . . . R      +      your team's chalk
    : . * * . . . # * * . . . . .      :      your home
    3 . * . . . . * * * . . . . R
    : . # * . # . * * * . . # . .
    : * . . . . . . . * . . . . .

A game lasts 100 turns. A robot picks one berry a turn, carries up to three, and scores by dropping
them at home. A match is two games on one field, one from each side, and whoever delivers more in
all wins. A win is worth 2 points, and a draw or a bye 1. Your robots and your replays always have
home in the west, so one program works from both sides.

All six robots decide, and then all act. A robot can step only onto a square that was empty when the
turn began and that no other robot is stepping onto. Otherwise it stays put, and has `bumped`.

## The rules that you write

    # A comment runs to the end of its line.
    if here is berry and carrying < 3 then mark 1, pick
    if see berry then move toward berry
    always move randomly

Each turn, each robot reads from the top, and the first rule that fits fires. If none does, it
waits. A program has at most 100 lines and 8,000 bytes. Pasted text can have invisible or
look-alike characters, so a message about a word names its first one outside printable ASCII.

| Condition | Is true if |
|-|-|
| `here is THING`, or `north`, `east`, `south` or `west` for `here` | That square has or is the thing |
| `see THING` | Some other square within two in every direction does |
| `bumped` | Its move last turn was blocked |
| `NUMBER = NUMBER`, or `!=`, `<`, `<=`, `>`, `>=` | The numbers compare that way |

Join conditions with `and`, and reverse one with `not`. A THING is `berry`, `wall` (or the field's
edge), `home`, `friend`, `rival`, `chalk` or `free`.

A NUMBER is one of these, or two joined by `+`, `-`, `*`, `/` or `%`: a whole number from -999 to
999; `a`, `b`, `c` or `d`, which each robot remembers for one game, starting at 0; `carrying`;
`turn`; `robot` (1 to 3); `dice` (1 to 6, rolled once a turn); and `chalk` or `chalk north`, the
mark on that square.

After `then` or `always` come any notes, each followed by a comma, and then one ending.

| Note | |
|-|-|
| `set a to NUMBER` | Remembers it |
| `mark NUMBER` | Chalks 1 to 9 on this square for teammates. 0 rubs it out |

| Ending | |
|-|-|
| `move north`, `east`, `south` or `west` | Tries one step |
| `move toward THING` | Steps toward the nearest other square that has it. If the way is blocked, it steps to any free square, even backward, but waits if that nearest square is next to it |
| `move toward home` | Steps west, or north or south if that's blocked, and waits once it's there. Home needn't be in sight |
| `move randomly` | Steps to a free square |
| `pick`, `drop`, `wait` | Picks a berry, delivers all that it carries, or does nothing |
| `again` | Reads from the top again in the same turn |

A robot loses its turn, with all that it noted in that turn, if it reaches a line that can't be
read, divides by zero, works out a number past 999 or -999, marks something other than 0 to 9, moves
toward something that it can't see, or has no action after 20 passes through its rules.

A result, the teacher's report and a practice list the rules that `never_ran`, each with a `why`.

| `why` | The rule |
|-|-|
| `unreadable` | Can't be read |
| `went_wrong` | Has conditions that lost a robot at least one turn, as by dividing by zero |
| `never_reached` | Was never looked at, since every turn ended above it |
| `never_true` | Was looked at, and never fitted |

## What's proved, and what's only tested

`stet prove` checks what's proved, for every input, and `stet test --thorough --scripts` runs the
tests. A proof may suppose these things, which aren't proved themselves:
- **The store** keeps its tables and indexes as its authors say.
- **The matching,** which comes from a graph library, pairs everyone whenever that's possible, and
  the server reads it correctly. That's tested on graphs of up to 100.
- **The handover** is right: the step that chooses the pairs is given the showcase and each
  student's count of matches, and its choice is the one that's saved. That's tested.

These are the rules that must always hold, numbered as in [NOTES.md](NOTES.md).

1. **No two robots share a square, and none gains by being first.**
   - Proved: No two are ever on one square. Each decides from the game as the turn began, and then
     all act by [rules that ignore their order](src/turn_rules.stet).
   - Only tested: What a robot senses is what's around it.
2. **A faulty or endless program costs only its own robot's turn.**
   - Proved: Reading a program and playing a turn never crash, and every match ends. A robot loses
     its turn for [just the mistakes listed above](src/rulebook.stet). It then keeps its square,
     numbers and berries, and the others fare as if it had waited.
   - Only tested: A program's text is read as described. Making a field, counting rules and
     forfeits, drawing a night and saving a score never crash.
3. **There's no needless rematch.**
   - Proved, supposing the store and the matching: With or without a showcase, a night has no
     rematch if its entrants could be paired with none.
   - Only tested: Otherwise, a night with no showcase has the fewest rematches.
4. **Each program gets one match or the bye, counted once.**
   - Proved, supposing the store: Each program is entered as it stands, and gets one match or the
     bye. A night's draw never changes.
   - Checked on every call: A match that has its score isn't scored again.
   - Only tested: Nobody else is entered, the standings add up, and a night survives a crash.
5. **A match is played from both sides.**
   - Proved, supposing the store: A saved score is what that night's program delivered from both
     sides of one field, whoever was drawn first. The win is filed under the larger total.
   - Only tested: A reply shows that result.
6. **Replays and reports show the games that were scored.**
   - Proved, supposing the store: A night's programs and a kept practice never change. A practice's
     scores are what its two programs deliver from both sides of each field.
   - Checked on every call: A replay ends with the saved score, or it isn't shown.
   - Only tested: A practice uses the programs and fields that were asked for. A replay opens the
     right match, tells it correctly, and agrees with `never_ran` and `lost_turns`.
     [Old matches](src/golden/matches.txt) play as they did.
7. **My program and practices are private.**
   - Proved, supposing the store: Only I add my practices or change my program, unless I'm removed.
     The `saved` opponent that's looked up for me is my own. My robots' turns and my picture of the
     field depend on my rival's actions, and not on the rules, numbers or chalk behind them.
   - Only tested: No reply gives those away, or shows a classmate my program or practices. How long
     a replay takes does depend on the rival's program.
8. **I'm paired by my whole record.**
   - Proved, supposing the store: No night is drawn until every earlier match has its score.
   - Only tested: I get the nearest opponent by points a night.
9. **The bye goes in turn.**
   - Proved, supposing the matching and the handover: Nobody gets it ahead of an entrant who has
     played more since their own, if that entrant's bye would leave the night with no rematch.
   - Only tested: It goes to the right one among equals, and when a rematch can't be avoided.
10. **Practice never touches the tournament.**
    - Proved, supposing the store: A change that saves a practice changes no student, program,
      night, match or showcase.
    - Only tested: The standings, the pairing and the bye take no account of practices.
11. **A showcase stays until it's used, and is used once.**
    - Proved, supposing the store: The night that draws its match ends it, and any other night leaves
      it. It can't outlast the removal of either student.
    - Proved, supposing the matching and the handover: The two are paired if they can meet with no
      rematch that night and no bye out of turn.
    - Only tested: It outlasts a crash or a third student's removal, and can go ahead on a night
      that has to have a rematch.
12. **Only the teacher sees or changes the showcase.**
    - Proved, supposing the store: Only the teacher changes it, apart from its ending at the draw.
    - Only tested: No student is shown it.
13. **The outlook foretells the draw.**
    - Proved, supposing the handover, and the same records and tie-breaks: The two are paired if the
      outlook is `meets`, and otherwise the night is paired as with no showcase.
    - Only tested: Ties and unfinished matches make no difference, and a reply's reason is right.
14. **A body with no rules never replaces my program.**
    - Proved: `PUT /program` saves nothing unless a rule, readable or not, was found in the body.
    - Only tested: The right lines count as blank or as comments, and a practice is refused too.
15. **Only the teacher's latest login has a teacher's rights.**
    - Only tested: This holds over restarts, joins, removals and disk faults. None of it is proved.

It's also proved that a robot that doesn't lose its turn follows the first rule that fits, and that
no turn makes or loses a berry. Supposing the store, it's proved that students enroll themselves,
that only the teacher removes them, and that only those in the class have programs or practices. The
limit of 100 students is checked at every change. Treat the rest as only tested, including the
schedule, which free square a robot chooses, and a full class's night taking under a minute.
