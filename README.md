# Across the Parade

A game for a plain line-by-line TCP client. An endless parade laps the town, and the bakery is
usually on the wrong side of it. Residents carry cakes and escort grandparents through the gaps, and
marshals halt and turn the bands and floats to make those gaps, without breaking the show.

    stet build
    tmp/main --listen 127.0.0.1:9000

Then each player runs `nc 127.0.0.1 9000`. The game moves one beat a second, which `--beat 500ms`
changes, and `--seed 1` deals the same errands each time. There are no accounts, and nothing is saved.

A full town, with its ten places for marshals, needs a high enough limit on open files. `ulimit -Hn`
has to be at least 320 for its 200 connections, and more to leave room for visitors. With less,
residents can shut the marshals out.

## Playing

```
resident ann
ok, you are the @ in the square: bring a cake from the bakery to the library (try `look` and `route`)
look
                  +school
              A             B             C
      . . . 99999>. . . 88888>. . . . . . | . . . .
      .       A             B     77      C       .
      .                         E 77E           D - D
      .           @square         7v    +bakery   .
      .       L                   .       F       .
      . . . . | . . . .           . . 66666>. . . 55
      .       L       .         H         F       55
    J - J           K - K   2222| . . 3^          5v
      .   +library    .     22  H     33+chapel G - G
      .       I       .     2v        33          .
      <000. . | <1111111. . .         . . . <44444.
              I
                              +station        +park
  @ you   & a resident   + a place   A|A a crossing   33333> unit 3   3! halted
ok, beat 0: the show is unbroken for 0 beats
follow
  cross E: be at the curb on beat 8, and step out on beat 9
  walk bakery: arrive on beat 14
ok, you set out, to be at the bakery in 14 beats
* beat 9: you step out at E
* beat 11: you are across E
* beat 14: you are at the bakery: now bring the cake to the library
```

| Who | Command | What it does |
|-|-|-|
| Anyone | `look`, `units`, `scores` | Show the map, the units with their orders, and the ranking |
| | `gaps` | Predicts the next gap at each crossing, for each load |
| | `help`, `quit` | |
| | `resident NAME` | Joins, to run errands |
| | `marshal NAME [UNIT]` | Joins, to lead a unit such as `dragon` |
| Players | `watch [off]` | Draws the map on every beat |
| Residents | `errand` | Recalls your errand |
| | `route [PLACE]` | Suggests when and where to cross, for your errand or a place |
| | `follow [PLACE]` | Takes that route |
| | `cross B` | Walks to B, and crosses in the first gap that lasts |
| | `walk PLACE`, `stop` | Walk within your block, or stand still |
| | `ask` | Asks the marshals for a gap, once you have a load |
| Marshals | `halt 3`, `halt 3 at B` | Stand for 1 to 8 beats, here or just short of B |
| | `go` | Calls off your halt |
| | `turn inner`, `turn outer` | Choose your street at the next fork. Those behind follow you |
| | `offers` | Finds your best halt for each of the five newest requests |
| | `grant NAME` | Orders that halt, and promises the resident a beat of arrival |

A reply's last line begins with `ok` or `no`, and news begins with `*`. Indented lines belong to the
next line that isn't indented. The other players hear of a marshal's orders when the beat ends, in
one line for each unit whose plans have changed.

**Crossing** takes 2 beats empty-handed, 5 with a cake and 8 with a grandparent. The usual gap
between units lasts 3, or 2 once they have closed up behind a halted mayor, and `halt N at B` adds N
to the gap at B. One wide gap goes round in front of the mayor, every 70 beats. A turn at the bakery
or the library empties the other street, and so moves that block to the other side of the parade.
While you wait at a curb, you're told when your gap is due, and again whenever orders move it.
While you're in the street at F, `cross F` is refused, and you keep your plans and any promise. Once
you're across, it takes you back.

If the standing orders will have a unit on a fork's other street for `halt 8 at D`, it halts there.
The replies, `units` and the news then say "level with D on the inner street", though `offers` gives
the command. A later turn can change those words, and that alone isn't announced.

**Errands** pay 20 points for a cake and 30 for a grandparent, and every marshal gets half as much.

**Requests** stay open until they're granted, or you hand over the load or leave. A marshal's offer
is the `halt N at X`, of those that would be accepted, that lets you finish your errand earliest.
Ties go to the shorter halt, and then to the earlier letter. It comes with a warning if it would break
the show on any of the next 100 beats. `grant` works it out afresh, for any open request:

```
* ann asks for a gap, with a cake for the library
offers
  ann: halt 2 at E saves 11 beats
ok, 1 request
grant ann
ok, unit 2 (dragon) halts for 2 beats at E, 9 paces from here, and ann is promised the library by beat 61
```

**A promise** sets you on the route that's quickest once any call-off that the grant allows has
happened. Its beat stays as it was offered, and `errand` recalls it. Any marshal's order is then
refused if, keeping to your crossings, you would arrive later. `follow` to your errand's end plans
afresh and keeps the promise. `walk`, `cross`, `stop` or `follow` to another place gives it up, and
you may ask again. When you arrive with it, the marshal who gave it earns a point more for each beat
that the offer saved, up to the errand's 20 or 30. If they have left, the promise still holds, and
nobody earns that.

**When a marshal leaves,** however their connection ends, their unit goes back to following the one
ahead. A planned halt, the rest of a halt that it's standing for and a turn that it hasn't yet taken
are all called off. It keeps to a street that it has turned into, and owes its 10 paces between halts
as it would after `go`. The others hear when the beat ends:

```
* max has left: unit 2 (dragon) marches on, and follows the unit ahead at the library
```

A halt or a turn that's needed by someone in the street, or for a promise, stays until it no longer
is, and is called off and announced then. That happens even under a new marshal, but never to an order
of theirs. If they give an order on that beat, the line names them in the usual way.

It also stays if you were set on a route after its marshal left, by `follow` or a grant, while calling
it off would make you arrive later, keeping to your crossings. That ends when you arrive, replace your
plans or leave, and a new `follow` keeps what its own route needs. This is no promise: it binds no
marshal, and earns nothing. A route that you took before the marshal left keeps nothing.

Any player has left within a second of a close or a reset, even with 500 blank lines unread. A longer
run of them takes a second more for each 1,000. A client that closes only its sending side stays until
its commands have been answered. One that goes dead, with no close or reset, can stay for an hour.

**The show** pays every player after each 10 unbroken beats: 1 point, then 2, and so on up to 5. A
break starts that over. It's broken while a unit is more than 7 paces behind the one ahead or on a
different street from it, and on any beat when four units stand still. The gap in front of the mayor
doesn't count. So a halt for a cake is free, but a whole gap for a grandparent has its price.

## What's proved

The proofs are about the game's state. They don't cover the connections, or the text that players type
and read. Nor do they rule out a panic, except where that's said.

**The parade**
- Units keep their order, and no two ever share a cell. A unit keeps to its street in a fork.
- Once a halt has begun, it runs down on every beat, and another is refused while it lasts. A unit
  that has stood for a halt has to march before the next begins, and standing in a jam doesn't count.
- Whenever no unit is halted, some unit moves.
- An order changes only its own unit's plans. It's refused exactly when the unit can't obey it, or it
  would close the gap on someone in the street, or break a promise. A refusal changes no unit.

**When a marshal leaves**
- Their leaving changes no unit but their own.
- The game calls off only a halt or a turn that a marshal left behind, and never one that was ordered
  or granted since. The unit keeps its place, its street and the paces that it owes.
- A call-off never closes the gap on someone in the street, or breaks a promise.
- If you keep to a route from `follow` or a grant, and no marshal has left since, no call-off makes you
  arrive later. That covers an arrival in the next 350 beats, which is as far as routes look.

That the orders they left do get called off, as soon as nobody needs them, is only tested.

A call-off counts as a new order in every other rule here, so it can move the gaps that you were
shown. One that had to wait can come on any beat, or straight after any player's command or leaving.

**Pedestrians**
- A pedestrian steps out only if the crossing will be clear for as long as their load takes, and
  never shares a cell with a unit.
- They move one cell of pavement at a time, and get over a street only by a crossing, from one of
  its curbs to the other.
- A resident has either no load or the one that their errand names.
- Moving the parade and the pedestrians never panics. That leaves out scoring and sending the news.

**Gaps and routes**
- A predicted gap is a real one under the standing orders, and is the first that's long enough.
- The time that's worked out for someone who waits at a curb is that of the first such gap for their
  crossing and load. Finding who waits, and telling them, is only tested.
- A suggested route's crossings join up, from where you are to where you asked to go. It leaves time
  to walk to each curb, and each gap lasts for the whole crossing with the load that you have.
- If you follow it and no new order is given, you're at each curb, step out and arrive on the
  beats that it gave. Other pedestrians never get in your way.
- `follow` and a grant send you by the very crossings that `route` would suggest straight afterwards,
  whatever they let be called off. That they print that route's times is only tested.

**Requests and promises**
- Whoever has an open request has a load and no promise. Only a grant makes a promise, and only to
  someone who has asked.
- A promise lasts until you hand over your load, make other plans or leave, and its beat never
  changes. While you have it, that beat hasn't come. So if you keep it, you arrive by then, whatever
  is ordered, granted or called off. That the route of a fresh `follow` is in time is checked on every call.
- An order breaks a promise exactly when no gaps at that resident's crossings would get them there by
  its beat.
- The route that sets a grant's beat leads to the errand's end, through gaps that are there with its
  halt and the standing orders. That it's the best offer, and how much it saves, are only tested.

**Players**
- Nobody can join under a name that's in use, or as a unit's second marshal.
- A resident with a free name is let in exactly when there are fewer than 190 residents.
- A marshal with a free name is let in exactly when the unit that they ask for is free, or any unit
  if they don't choose.

**Points**
- A resident collects a load exactly when a walk ends at their errand's start and they have none.
  They're paid exactly when a walk ends at its other end and they have that load, and then they get
  a new errand. Each marshal gets half of what the residents do.
- On top of that, a marshal earns the bonus of each promise of theirs, on the beat that it's kept, and
  no other errand points. The bonus is the offer's saving, up to the errand's points. Once a marshal
  has left, their promises are nobody's.
- The show is judged as described above. It pays all players alike, on each tenth beat of an
  unbroken run and on no other.
- Only a beat changes anyone's points, and a newcomer has none.
- The ranking has each player once, in order of their totals.

## What's checked when it's built

The table of walking distances is worked out by the build, which checks what the proofs take from
it: that each block is all pavement, is complete, and has a step nearer from every cell.

## What's only tested

- That there's always a route, so that any errand can be finished with no help, and that it's the
  quickest (against a cell-by-cell model).
- That you arrive by the beat that your directions printed, unless a marshal then gives an order or
  leaves, and that `follow` is never slower than `route` said.
- The numbers that the claims take from the code: 8 beats for a halt, 10 paces between two, the
  beats that each load takes and the points that each errand pays.
- That repeating a `walk` or a `cross` while it's under way doesn't change where or when it ends.
- That the words for a planned halt match where the unit then stands on the map.
- The jams, who follows a turn, and the return of the mayor's wide gap.
- That an errand's ends are on opposite sides of the parade, against a flood fill of the map.
- That the streets are unbroken, and each crossing's curbs are next to it.
- That an offer is the best halt that would be accepted, with its saving and its warning, against a
  model that tries each in a copy of the game, and that `grant` gives just what `offers` listed.
- When a request opens and closes, which are listed, and which refusal an order gets.
- Who hears of orders and call-offs, and when, against a model of the rule.
- That someone who waits has last been told the beat on which they will step out, and hears it once.
- The protocol, on a simulated network, including that a marshal's command reaches their own unit.
  test/full_town.py also plays the built server with 200 players at once, and needs Python 3. It
  times the beat while marshals flood the server with `offers` and `grant`, and leave and rejoin.
  test/blank_lines.py times a player's leaving, and the beat, under floods of blank lines.

## The code

| In src/ | |
|-|-|
| town, pavement | The fixed map, and walks within a block |
| parade, forecast | How units move, and the gaps that they will leave |
| walker, neighborhood | Pedestrians, and the rule that keeps the parade off them |
| route, route_proof | The search for the quickest route, and the proof that following it goes as suggested |
| offer, deadline | The search for the halt that helps most, and whether someone will arrive in time |
| errand, show, game | Errands, the show, players, requests, promises and scores |
| command, wording, picture | What players type and read |
| hub, talk, main | The shared state and the beat, each connection, and the options |
