# Robots Between Classes

An HTTP service that runs a nightly tournament for one class. Each student writes a short list of
rules for a team of three berry-gathering robots. At two each morning the service checks the
programs, pairs students with similar records and plays the matches. Students get replays that show
which rule fired, and the teacher sees the rules that never ran.

## Running it

    stet build
    CLASS_CODE=blackberry-jam TEACHER_NAME=teacher TEACHER_PASSWORD='a long password' tmp/main

Students need `CLASS_CODE` to join. `TIME_ZONE` is a name such as Europe/Berlin, and is UTC if it's
unset. `HOST`, `PORT` and `DATA` are 127.0.0.1, 8080 and data/ unless you set them.

This joins two students, gives each [a program](examples/forager.txt), and plays a night at once:

    url=127.0.0.1:8080
    token() { python3 -c 'import json, sys; print(json.load(sys.stdin)["token"])'; }
    for name in bo ann; do
      form='{"name": "'$name'", "password": "a long password", "class_code": "blackberry-jam"}'
      student="Authorization: Bearer $(curl -s $url/join --json "$form" | token)"
      curl -s $url/program -T examples/forager.txt -H "$student"
    done

    form='{"name": "teacher", "password": "a long password"}'
    teacher="Authorization: Bearer $(curl -s $url/login --json "$form" | token)"
    curl -s -X POST $url/nights -H "$teacher"; sleep 2

    curl -s $url/results/1/games/1 -H "$student" | python3 -m json.tool
    curl -s $url/results/1/games/1/turns/9/robots/2 -H "$student" | python3 -m json.tool
    curl -s $url/nights/1 -H "$teacher" | python3 -m json.tool

| Who | Request | What it does |
|-|-|-|
| Anyone | `POST /join`, `POST /login` | Returns a bearer token |
| Signed in | `POST /logout`, `GET /standings` | |
| Student | `PUT /program` | Saves the body as their program, and lists its problems |
| | `GET /program`, `DELETE /program` | Shows it, or withdraws it to sit nights out |
| | `GET /results` | Their nights, newest first |
| | `GET /results/:night` | The score, the program's problems, and its rules that never ran |
| | `GET /results/:night/games/:number` | The replay of game 1 or 2 |
| | `GET /results/:night/games/:number/turns/:turn/robots/:robot` | One decision: what the robot knew, and why each rule was skipped or fired |
| Teacher | `GET /students`, `DELETE /students/:id` | Lists or removes students |
| | `GET /students/:id/program` | A student's program |
| | `GET /students/:id/results/:night/games/…` | A student's replays and decisions, as above |
| | `GET /nights`, `GET /nights/:night` | The nights, and each student's rules that never ran |
| | `POST /nights` | Plays an extra night now |

`GET /results` and `GET /nights` come in pages: pass a reply's `next` as `?from=`.

## The game

    : . . . . . . . . . . . * * .      1 2 3  your robots
    : . . . . . . . # * . . * . .      R      a rival's robot
    1 . . . . . . . * . . * # * R      *      one to three berries
    : . . . . . # * # * . . . . .      #      a wall
    2 * . * . . . . . . . . . . R      +      your team's chalk
    : . * * . . . # * * . . . . .      :      your home
    3 . * . . . . * * * . . . . R
    : . # * . # . * * * . . # . .
    : * . . . . . . . * . . . . .

A game lasts 100 turns. A robot picks one berry a turn, carries up to three, and scores by dropping
them at home. A match is two games on one field, one from each side, and whoever delivers more in
all wins. A win is worth 2 points, and a draw or a bye 1. Your robots and your replays always have
home in the west, so one program works from both sides.

All six robots decide, and then all act. A robot can step only onto a square that was empty when the
turn began and that no other robot is stepping onto. Otherwise it stays put, and has `bumped`.

## The rules that you write

    # A comment runs to the end of its line.
    if here is berry and carrying < 3 then mark 1, pick
    if see berry then move toward berry
    always move randomly

Each turn, each robot reads from the top, and the first rule that fits fires. If none does, it
waits. A program has at most 100 lines and 8,000 bytes.

| Condition | Is true if |
|-|-|
| `here is THING`, or `north`, `east`, `south` or `west` for `here` | That square has or is the thing |
| `see THING` | Some other square within two in every direction does |
| `bumped` | Its move last turn was blocked |
| `NUMBER = NUMBER`, or `!=`, `<`, `<=`, `>`, `>=` | The numbers compare that way |

Join conditions with `and`, and reverse one with `not`. A THING is `berry`, `wall` (or the field's
edge), `home`, `friend`, `rival`, `chalk` or `free`.

A NUMBER is one of these, or two joined by `+`, `-`, `*`, `/` or `%`: a whole number from -999 to
999; `a`, `b`, `c` or `d`, which each robot remembers for one game, starting at 0; `carrying`;
`turn`; `robot` (1 to 3); `dice` (1 to 6, rolled once a turn); and `chalk` or `chalk north`, the
mark on that square.

After `then` or `always` come any notes, each followed by a comma, and then one ending.

| Note | |
|-|-|
| `set a to NUMBER` | Remembers it |
| `mark NUMBER` | Chalks 1 to 9 on this square for teammates. 0 rubs it out |

| Ending | |
|-|-|
| `move north`, `east`, `south` or `west` | Tries one step |
| `move toward THING` | Steps toward the nearest in sight, or aside if the way is blocked. `home` needn't be in sight |
| `move randomly` | Steps to a free square |
| `pick`, `drop`, `wait` | Picks a berry, delivers all that it carries, or does nothing |
| `again` | Reads from the top again in the same turn |

A robot loses its turn, with all that it noted in that turn, if it reaches a line that can't be
read, divides by zero, works out a number past 999 or -999, marks something other than 0 to 9, moves
toward something that it can't see, or has no action after 20 passes through its rules.

## What's proved, and what isn't

Proved, for every program and field:
- No two robots are ever on the same square. The rule that settles their steps looks only at where
  each started and where it's stepping, and not at their order.
- Reading a program and playing a turn never crash or run forever. A robot makes at most 20 checks
  for each line of its program, and a game stops after 100 turns.
- A robot loses its turn just when its own decision is a forfeit. It then keeps its square, its
  numbers and its berries, and the berries and chalk under it stay as they were.
- No turn makes or loses a berry.
- The pairing puts each entrant in exactly one pair, or gives them the one bye.
- The two games assign each student each side once, and the larger total wins.

Checked as the server runs, with nothing saved or shown if the check fails:
- Each program is entered in the night and gets one match or the bye. A match is scored once, and
  what's been played never changes.
- Only its student changes a program, unless the teacher removes them from the class.
- A replay ends with the score that was saved.

Only tested:
- That no rematch is made if one can be avoided. This is compared with trying every pairing, for
  every history of up to six students and for random ones of up to ten. So far as that allows,
  students get the nearest opponent in the standings, which has example tests.
- What each word of the language does, and which mistakes are forfeits.
- Making the field, and adding up a match's scores and the standings.
- That a faulty robot affects the others just as a waiting one would, and that swapping the
  students' sides swaps their scores.
- That the rules reported as never run are those that no replay shows firing.
- That no student sees another's rules, numbers or chalk. The compiler limits which functions open
  a stored program, but a replay has to open both.
- The schedule, crashes and disk faults in the middle of a night, and a full class of 100 with the
  slowest programs, whose night takes under a minute.
