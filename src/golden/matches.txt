// Each row is one match: its seed, the two totals, a digest of every turn, and the rule that it
// tries. old_matches.tests plays them. Add rows for a new word, and never change one that's here.
                  0 | 63:57 1091ff36ce67 | if here is berry and north is berry then move north
4611686018427387903 | 63:75 ce5110b88916 | if east is wall then move south
3624989531201712629 | 54:51 cda546a9fdc6 | if south is friend then move west
1291028859863088068 | 00:75 9bd1e60c0e48 | if west is home and not here is home then wait
1543804029693342780 | 48:48 a9c3a7403129 | if see rival and east is not rival then move toward rival
4509319858730095995 | 18:48 26ea282885c1 | if north is chalk then move north
3177846766610798755 | 39:39 4713235c0d5a | if here is chalk then mark 0, again
2750666214957304859 | 34:60 5e583a42efe3 | if south is not free then move randomly
1968245658092422678 | 50:57 ab141e07fe4e | if not west is not free and dice = 1 then move west
3249841721318256268 | 55:60 80b04deea3fb | if see wall and dice = 2 then move toward wall
2797675826803946418 | 61:69 6a4fb509a55f | if see home and dice = 3 then move toward home
3801313311672095366 | 54:63 ca553bd39809 | if see friend and dice = 4 then move toward friend
4537890141242968453 | 52:58 ac92dd634c96 | if see rival then move toward rival
4208962713313740198 | 48:66 f533f0c0c78c | if see chalk and dice = 5 then move toward chalk
2228232899061671213 | 54:69 d6980fffb910 | if see free and dice = 6 then move toward free
3726213999444109617 | 48:74 83c5f9a4e21e | if robot = 1 and turn > 5 then move toward berry
1471439558911541922 | 42:39 01d391353c8f | if bumped then set c to c + 1, move north
2463885816542786361 | 48:66 ff2d52c43cc9 | if carrying != 0 and dice <= 2 then drop
1102942566555893468 | 51:57 43962f343c80 | if dice >= 5 and a > 2 then pick
3995502843097751225 | 18:69 5aa64488d160 | if chalk here > chalk west then move west
1042450286552941086 | 02:56 d301c4a7c2dc | if chalk north + chalk south < chalk east then move east
4165848012158573007 | 42:75 a37721f9ba8c | if chalk = 3 then set d to chalk * turn, wait
4347404294345184501 | 60:69 8688e4d7271a | if dice < 3 then set b to b - turn, wait
3433261215698335623 | 48:66 1c93ab8b9908 | if dice < 3 then set c to turn * 37, wait
4521949200298330365 | 42:45 a34b3d5b0301 | if turn = 9 then set b to 999, set c to -999, wait
3549614780854668564 | 60:63 a6efceefae50 | if dice = 1 then set b to 7 - turn, set c to b / 4, set d to b % 4, wait
2594261762145479737 | 63:63 e14e51273847 | if dice = 1 then set c to turn / -3, set d to turn % -3, wait
4121412971358196191 | 75:75 6d9b5ab08695 | if dice = 1 and 6 / carrying = 3 then wait
4509252052893173929 | 58:63 d1fccf8ec707 | if dice = 1 then set b to 5, mark 4, set c to 7 % carrying, pick
2919291202432162165 | 69:75 18468ba6fb78 | if dice = 1 then mark turn % 12, move east
1461169878488672083 | 69:72 1588d7f7d220 | if dice = 1 then mark carrying - 1, move east
3902377984190549383 | 43:70 39759b77b099 | if b < turn * 19 and turn < 4 then set b to b + 1, again
4337195893971964720 | 48:48 5042a5116465 | if b < 20 and turn < 4 then set b to b + 1, again
2366859447131272381 | 48:72 6308bf8fbe9f | if robot = 3 and dice > 3 then again
4427159061189272816 | 15:75 6e7017116f83 | IF Dice>=4 AND a+1!=-0 THEN SET b TO 007,MOVE East  # then wait
3309530967541328375 | 67:72 497633ea5eda | if	turn < 3	then wait
3341432540265395289 | 00:57 c8c405c2e65e | if dice == 1 then wait
1875527355296720202 | 00:66 06a47cbabd19 | if dice <> 1 then wait
2310453776681373469 | 00:60 095cafc0e072 | if dice = 1 or bumped then wait
3302901016240727236 | 00:60 ce4d3ff6c607 | if not not bumped then wait
2814023415805921221 | 00:57 0b1ada29d920 | if (dice = 1) then wait
3214656039009562455 | 00:75 b83530ae5507 | if dice = 1 wait
4429852251020342499 | 00:63 4964cf1763e8 | if dice + 1 + 1 = 3 then wait
2864449769089445720 | 00:60 9c22cbeb9745 | if turn < 1000 then wait
4065588413161831285 | 00:73 f750d23bd31d | if turn < +5 then wait
2693059839490143896 | 00:69 1414b1fb5275 | if berry then pick
4577919648504117927 | 00:81 61f6b7e30352 | if see berries then wait
4404417941879069291 | 00:72 70a7611c769b | always set e to 1, wait
1398761386893412751 | 00:63 d6dffab7e2cb | always set a = 1, wait
4061042576931932694 | 00:69 5af0354eec54 | always mark 1
1497745089262009621 | 00:72 8ba3611406e8 | always pick, drop
1754925137945953251 | 00:69 6843d4f66470 | always move towards berry
2708734211913702841 | 00:81 ab4d68e02525 | always move up
4379285836873633276 | 00:72 7ef816305695 | always wait.
3164357140113930630 | 00:69 6d9d8970ca2a | else wait
2422840841929620396 | 00:73 59f487fd1a99 | wait
2027010720270107202 | 45:54 15b3b7b8e1fb | if dice = 1 then move toward rival
