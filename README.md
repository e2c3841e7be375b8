# Across the Parade

Across the Parade is a game for up to 200 people, who play it through a plain line-by-line TCP
client. An endless parade laps the town, and the bakery is usually on the wrong side of it. Residents
carry cakes and escort grandparents through the gaps. Marshals each lead a unit, which is a band or a
float, and halt or turn it to make those gaps. Everyone scores for finished errands and for an
unbroken show.

## Starting a game

Build the server and start it:

```sh
stet build
tmp/main --listen 127.0.0.1:9000
```

Each player then connects with `nc 127.0.0.1 9000`. The game moves in steps called beats, one each
second. An option such as `--beat 500ms` changes that, and `--seed 1` deals the same errands each
time. There are no accounts, and nothing is saved.

## Your first errand

1. Type `resident ann` to join under that name. The reply gives you an errand.
2. Type `look` to see the town.
3. Type `follow` to take the quickest route to the bakery. You wait at each curb for a gap that's
   long enough, and pick up the cake when you arrive.
4. Type `follow` again to deliver it. You earn 20 points, and get your next errand.

The map and the routes depend on when you type. So this example starts a server of its own, and
types those steps for you, on beats 0 and 14. It takes 45 seconds.

```sh
tmp/main --listen 127.0.0.1:9001 --seed 1 > /dev/null & server=$!
sleep 0.5
{ printf 'resident ann\nlook\nfollow\n'; sleep 14; echo follow; sleep 30; echo quit; } |
  nc 127.0.0.1 9001
kill $server
```

```text
* Welcome to Across the Parade. Type `help` for the commands.
ok, you are the @ in the square: bring a cake from the bakery to the library (try `look` and `route`)
                  +school
              A             B             C
      . . . 99999>. . . 88888>. . . . . . | . . . .
      .       A             B     77      C       .
      .                         E 77E           D - D
      .           @square         7v    +bakery   .
      .       L                   .       F       .
      . . . . | . . . .           . . 66666>. . . 55
      .       L       .         H         F       55
    J - J           K - K   2222| . . 3^          5v
      .   +library    .     22  H     33+chapel G - G
      .       I       .     2v        33          .
      <000. . | <1111111. . .         . . . <44444.
              I
                              +station        +park
  @ you   & a resident   + a place   A|A a crossing   33333> unit 3   3! halted
ok, beat 0: the show is unbroken for 0 beats
  cross E: be at the curb on beat 8, and step out on beat 9
  walk bakery: arrive on beat 14
ok, you set out, to be at the bakery in 14 beats
* beat 9: you step out at E
* beat 11: you are across E
* beat 14: you are at the bakery: now bring the cake to the library
  cross E: be at the curb on beat 17, and step out on beat 18
  cross K: be at the curb on beat 32, and step out on beat 33
  walk library: arrive on beat 44
ok, you set out, to be at the library in 30 beats
* beat 18: you step out at E
* beat 23: you are across E
* beat 33: you step out at K
* beat 38: you are across K
* beat 44: the cake is at the library, for 20 points! Next, bring a grandparent from the school to the chapel
ok, goodbye
```

A reply's last line begins with `ok` or `no`, and news begins with `*`. Indented lines belong to the
next line that isn't indented.

## Your first steps as a marshal

1. Type `marshal max dragon` to lead the dragon. `units` shows which units are free.
2. Try `halt 2 at B`, which stops your unit just short of crossing B and widens the gap there.
   `go` calls the halt off.
3. When you hear a resident ask for a gap, type `offers` to see which halt of yours would help most.
4. Type `grant` and their name. That orders the halt, and promises them a beat of arrival.

In this example ann fetches her cake, and asks for a gap on beat 28. Max grants it on the same beat,
and you see what he is told. It takes a little over a minute.

```sh
tmp/main --listen 127.0.0.1:9002 --seed 1 > /dev/null & server=$!
sleep 0.3
{ printf 'resident ann\nfollow\n'; sleep 28; echo ask; sleep 35; echo quit; } |
  nc 127.0.0.1 9002 > /dev/null &
{ echo marshal max dragon; sleep 28.3; printf 'offers\ngrant ann\n'; sleep 33; echo quit; } |
  nc 127.0.0.1 9002
kill $server
```

```text
* Welcome to Across the Parade. Type `help` for the commands.
ok, you lead unit 2 (dragon): try `look`, `halt 2 at B` or `turn outer`
* ann asks for a gap, with a cake for the library
  ann: halt 2 at E saves 11 beats
ok, 1 request
ok, unit 2 (dragon) halts for 2 beats at E, 9 paces from here, and ann is promised the library by beat 61
* beat 32: ann waits at E with a cake, for a gap of 5 beats
* beat 61: ann has brought a cake to the library, and you earn 11 more
ok, goodbye
```

## The commands

| Who | Command | What it does |
|-|-|-|
| Anyone | `look`, `units`, `scores` | Show the map, the units with their orders, and the ranking |
| | `gaps` | Predicts the next gap at each crossing, for each load |
| | `help`, `quit` | List the commands, and leave |
| | `resident NAME` | Joins, to run errands |
| | `marshal NAME [UNIT]` | Joins, to lead a unit such as `dragon` |
| Players | `watch [off]` | Draws the map on every beat |
| Residents | `errand` | Recalls your errand |
| | `route [PLACE]` | Suggests when and where to cross, for your errand or a place |
| | `follow [PLACE]` | Takes that route |
| | `cross B` | Walks to B, and crosses in the first gap that lasts |
| | `walk PLACE`, `stop` | Walk within your block, or stand still |
| | `ask` | Asks the marshals for a gap, once you have a load |
| Marshals | `halt 3`, `halt 3 at B` | Stand for 1 to 8 beats, here or just short of B |
| | `go` | Calls off your halt |
| | `turn inner`, `turn outer` | Choose your street at the next fork. Those behind follow you |
| | `offers` | Finds your best halt for each of the five newest requests |
| | `grant NAME` | Orders that halt, and promises the resident a beat of arrival |

## The rules

### Crossing

A crossing takes 2 beats empty-handed, 5 with a cake and 8 with a grandparent. The usual gap between
units lasts 3, or 2 once they have closed up behind a halted mayor. One wide gap goes round in front
of the mayor, every 70 beats. While you wait at a curb, you're told when your gap is due, and again
whenever orders move it.

While you're in the street at F, `cross F` is refused, and you keep your plans and any promise. Once
you're across, it takes you back.

### Orders

`halt N at B` adds N beats to the gap at B, and a unit has to march 10 paces between two halts. A turn
at the bakery or the library empties the other street, and so moves that block to the other side of
the parade. The other players hear of a marshal's orders when the beat ends, in one line for each unit
whose plans have changed.

If the standing orders will have a unit on a fork's other street for `halt 8 at D`, it halts there.
The replies, `units` and the news then say "level with D on the inner street", though `offers` gives
the command. A later turn can change those words, and that alone isn't announced.

### Points

An errand pays 20 points for a cake and 30 for a grandparent, and every marshal gets half as much.

The show pays every player after each 10 unbroken beats: 1 point, then 2, and so on up to 5. A
break starts that over. It's broken while a unit is more than 7 paces behind the one ahead or on a
different street from it, and on any beat when four units stand still. The gap in front of the mayor
doesn't count. So a halt for a cake is free, but a whole gap for a grandparent has its price.

### Requests and promises

A request stays open until it's granted, or you hand over the load or leave. A marshal's offer is the
`halt N at X`, of those that would be accepted, that lets you finish your errand earliest. Ties go to
the shorter halt, and then to the earlier letter. It comes with a warning if it would break the show
on any of the next 100 beats. `grant` works it out afresh, for any open request.

A promise sets you on the route that's quickest once any call-off that the grant allows has
happened. Its beat stays as it was offered, and `errand` recalls it. Any marshal's order is then
refused if, keeping to your crossings, you would arrive later. `follow` to your errand's end plans
afresh and keeps the promise. `walk`, `cross`, `stop` or `follow` to another place gives it up, and
you may ask again. When you arrive with it, the marshal who gave it earns a point more for each beat
that the offer saved, up to the errand's 20 or 30. If they have left, the promise still holds, and
nobody earns that.

## The fine print

### When a marshal leaves

However a marshal's connection ends, their orders are abandoned, and their unit goes back to following
the one ahead. A planned halt, the rest of a halt that it's standing for and a turn that it hasn't yet
taken are all called off. It keeps to a street that it has turned into, and owes its 10 paces between
halts as it would after `go`. The others hear when the beat ends, in a line such as
`* max has left: unit 2 (dragon) marches on`.

An abandoned halt or turn stays for as long as it's needed by someone in the street, for a promise or
for a route, and is then called off and announced. That can come on any beat, or straight after any
player's command or leaving, and it can move the gaps that you were shown. It happens even under a new
marshal, but never to an order of theirs. If they give an order on that beat, the line names them in
the usual way.

Your route needs the order if you were set on it after the marshal left, by `follow` or a grant, and
calling the order off would make you arrive later, keeping to your crossings. That ends when you
arrive, replace your plans or leave, and a new `follow` keeps what its own route needs. This is no
promise: it binds no marshal, and earns nothing. A route that you took before the marshal left keeps
nothing.

### Limits

Any player has left within a second of a close or a reset, even with 500 blank lines unread. A longer
run of them takes a second more for each 1,000. A client that closes only its sending side stays until
its commands have been answered. One that goes dead, with no close or reset, can stay for an hour.

The town holds 190 residents, and keeps ten more places for marshals. A full town needs a high enough
limit on open files. `ulimit -Hn` has to be at least 320 for its 200 connections, and more to leave
room for visitors. With less, residents can shut the marshals out.

## What's proved

The proofs are about the game's state. They don't cover the connections, or the text that players type
and read. Nor do they rule out a panic, except where that's said.

**The parade**
- Units keep their order, and no two ever share a cell. A unit keeps to its street in a fork.
- Once a halt has begun, it runs down on every beat, and another is refused while it lasts. A unit
  that has stood for a halt has to march before the next begins, and standing in a jam doesn't count.
- Whenever no unit is halted, some unit moves.
- An order changes only its own unit's plans. It's refused exactly when the unit can't obey it, or it
  would close the gap on someone in the street, or break a promise. A refusal changes no unit.

**When a marshal leaves**
- Their leaving changes no unit but their own.
- The game calls off only an abandoned halt or turn, and never one that was ordered or granted
  since. The unit keeps its place, its street and the paces that it owes.
- A call-off never closes the gap on someone in the street, or breaks a promise.
- If you keep to a route from `follow` or a grant, and no marshal has left since, no call-off makes you
  arrive later. That covers an arrival in the next 350 beats, which is as far as routes look.

That abandoned orders do get called off, as soon as nobody needs them, is only tested.

A call-off counts as a new order in every other rule here.

**Pedestrians**
- A pedestrian steps out only if the crossing will be clear for as long as their load takes, and
  never shares a cell with a unit.
- They move one cell of pavement at a time, and get over a street only by a crossing, from one of
  its curbs to the other.
- A resident has either no load or the one that their errand names.
- Moving the parade and the pedestrians never panics. That leaves out scoring and sending the news.

**Gaps and routes**
- A predicted gap is a real one under the standing orders, and is the first that's long enough.
- The time that's worked out for someone who waits at a curb is that of the first such gap for their
  crossing and load. Finding who waits, and telling them, is only tested.
- A suggested route's crossings join up, from where you are to where you asked to go. It leaves time
  to walk to each curb, and each gap lasts for the whole crossing with the load that you have.
- If you follow it and no new order is given, you're at each curb, step out and arrive on the
  beats that it gave. Other pedestrians never get in your way.
- `follow` and a grant send you by the very crossings that `route` would suggest straight afterwards,
  whatever they let be called off. That they print that route's times is only tested.

**Requests and promises**
- Whoever has an open request has a load and no promise. Only a grant makes a promise, and only to
  someone who has asked.
- A promise lasts until you hand over your load, make other plans or leave, and its beat never
  changes. While you have it, that beat hasn't come. So if you keep it, you arrive by then, whatever
  is ordered, granted or called off. That the route of a fresh `follow` is in time is checked on
  every call.
- An order breaks a promise exactly when no gaps at that resident's crossings would get them there by
  its beat.
- The route that sets a grant's beat leads to the errand's end, through gaps that are there with its
  halt and the standing orders. That it's the best offer, and how much it saves, are only tested.

**Players**
- Nobody can join under a name that's in use, or as a unit's second marshal.
- A resident with a free name is let in exactly when there are fewer than 190 residents.
- A marshal with a free name is let in exactly when the unit that they ask for is free, or any unit
  if they don't choose.

**Points**
- A resident collects a load exactly when a walk ends at their errand's start and they have none.
  They're paid exactly when a walk ends at its other end and they have that load, and then they get
  a new errand. Each marshal gets half of what the residents do.
- On top of that, a marshal earns the bonus of each promise of theirs, on the beat that it's kept, and
  no other errand points. The bonus is the offer's saving, up to the errand's points. Once a marshal
  has left, their promises are nobody's.
- The show is judged as described above. It pays all players alike, on each tenth beat of an
  unbroken run and on no other.
- Only a beat changes anyone's points, and a newcomer has none.
- The ranking has each player once, in order of their totals.

## What's checked when it's built

The table of walking distances is worked out by the build, which checks what the proofs take from
it: that each block is all pavement, is complete, and has a step nearer from every cell.

## What's only tested

- There's always a route, so any errand can be finished with no help. A cell-by-cell model finds no
  quicker one.
- You arrive by the beat that your directions printed, unless a marshal then gives an order or leaves.
  `follow` is never slower than `route` said.
- The numbers that the claims take from the code are right: 8 beats for a halt, 10 paces between two,
  the beats that each load takes and the points that each errand pays.
- Repeating a `walk` or a `cross` while it's under way doesn't change where or when it ends.
- The words for a planned halt match where the unit then stands on the map.
- A jam travels backward, the units behind follow a turn, and the mayor's wide gap comes back.
- An errand's ends are on opposite sides of the parade, by a flood fill of the map.
- The streets are unbroken, and each crossing's curbs are next to it.
- An offer is the best halt that would be accepted, with the right saving and warning, by a model that
  tries each in a copy of the game. `grant` gives just what `offers` listed.
- Requests open, close and are listed as described above, and a refused order gets the right reason.
- The right players hear of orders and call-offs at the right time, by a model of the rule.
- Someone who waits has last been told the beat on which they will step out, and hears it once.
- The protocol works on a simulated network, and a marshal's command reaches their own unit.

`stet prove --thorough` checks the proofs, and `stet test --thorough --scripts` runs the tests. The
scripts need Python 3.

## The code

| In src/ | What's there |
|-|-|
| town, pavement | The fixed map, and walks within a block |
| parade, forecast | How units move, and the gaps that they will leave |
| walker, neighborhood | Pedestrians, and the rule that keeps the parade off them |
| route, route_proof | The search for the quickest route, and the proof that it goes as suggested |
| offer, deadline | The search for the halt that helps most, and whether someone will arrive in time |
| errand, show | How errands are dealt, and how the show is judged |
| game | The whole game as one value, and what always holds of it. Its parts are in game/ |
| game/joining, game/orders, game/routes | Joining and leaving, a marshal's orders, and a resident's plans |
| game/promises, game/call_offs | Requests and grants, and what becomes of abandoned orders |
| game/beat, game/errands, game/pay | What happens on each beat, the ends of errands, and the points |
| command, wording, picture | What players type and read |
| order_news | Whom the news of an order names, and who hears it |
| hub, talk, main | The shared state and its clock, each connection, and the options |

| Tests | What's there |
|-|-|
| src/NAME.tests | The tests and slow models for the module of that name |
| src/drawn.tests | The helpers that tests share for playing randomly drawn games |
| src/scenes/ | The real server on a simulated network, by topic. client and openings have the helpers |
| test/full_town.py | 200 players at once on the built server, and its beat while marshals flood it, leave and rejoin |
| test/blank_lines.py | A player's leaving, and the beat, under floods of blank lines |
| test/endings.py | A half-closed connection, and the exit codes |
| test/server.py | How those scripts start the server and time its beat |
