# Reviews

## 2027-01-08, of 7bd8ea7

One small bug. No promise was broken, no points went astray, and nothing panicked.

### What I tried
- On the built server: every command in capitals, odd bytes and names, HTTP, a marshal's connection
  being reset, 40 callers racing for one name and one unit, and a shutdown.
- The beat kept time while 500 visitors flooded `offers`, `gaps` or `look`, while 180 residents flooded
  `route`, and while ten marshals flooded `offers` or `grant` with 188 requests open.
- 1,771 drawn games of 500 beats, with 47,000 grants and marshals who keep leaving, through a
  throwaway caller of the hub. They checked the printed directions, waits, promises and errand points,
  and that an order goes when its marshal has, but never one of a new marshal's.
- Not tried: a connection that goes dead without being closed or reset, which loopback can't show.

### Bug: a grant can set a resident on a route that isn't their quickest
It happens when the grant also frees a halt that a departed marshal left. Start with `--seed 5`.

| Beat | Input |
|-|-|
| 0 | In this order: `resident ann`, `resident bob`, `marshal max mayor`, `marshal kim brass`. Ann and bob send `follow` |
| 26 | Ann sends `follow` |
| 27 | Ann and bob send `ask`. Max sends `grant ann` and `quit`, and the mayor's halt is kept for her |
| 27 | Kim sends `grant bob`, which lets the mayor's halt be called off at once. Bob sends `route` |

**Right:** bob is sent by F, to reach the chapel on beat 43. README.md says "A promise sets you on your
quickest route", and NOTES.md has a `follow` planned without any order that it lets be called off.

**Seen:** he is sent by E, and arrives on beat 46. Yet his `route`, straight after the grant and with
no order or beat in between, gives F and beat 43. So the directions are out of date when he gets them.

The drawn games met this in 7 grants. In some the crossing was right and its times were wrong, as when
the directions said to step out on beat 152, and `route` at once said 146.

### For the owner to decide
README.md or NOTES.md allows each of these, and I saw each on the built server.

1. **Should `route` and `follow` count on a halt whose marshal has left?** This is the first open
   question in NOTES.md, and it can cost most of a lap. With `--seed 1`, ann and then bob join and
   `follow` on beat 0. On beat 27 ann sends `ask`, and max, who leads the dragon, sends `grant ann` and
   `quit`. Bob's `follow` says that he arrives on beat 50, and not that this depends on ann. She sends
   `stop`, and he arrives on beat 99. At the curb he is told the new time of his gap.
2. **Should one marshal be able to hold someone up for good?** The fiddles' marshal sent `halt 8` once
   a lap, two beats before the gap of a resident who waited at A with a grandparent. Her errand of 40
   beats was no further on after 700. Only a promise protects her, and that takes a willing marshal.
3. **Should one address be able to take the whole town?** One client took all 190 residents' places and
   all ten units, and a newcomer was refused both. A line an hour on each connection would keep them.
4. **Should one long line cost a player their score?** A resident with 30 points sent 257 bytes, as a
   slip in pasting might. She was disconnected, and came back with none.

## 2027-01-08, of 1763833

One more small bug. The code is the same as in the review above, so I looked where that one didn't.

### What I tried
All of it was on the built server.
- Eight drawn games of 3,000 beats, against a model that knows only the order lines that one player
  hears. It matched every map, every verdict on the show, and that player's show points.
- One game of 328,000 beats, in which 187 players stayed for 248,000 errands while 86,000 other
  connections came and were reset. Nobody was dropped, no promise was late, and memory stayed near 18 MB.
- Half-closed connections, a line that's half typed when news comes, leaving with lines still unread,
  a watcher who pauses or never reads, a server that's paused, odd options and a low limit on open files.
- Not tried: the timeouts for silence in real time, or a connection that goes dead.

### Bug: a marshal who leaves with blank lines still unread keeps their unit and its orders
It takes more blank lines than the burst of 30, as holding Enter down for a few seconds would send.
This is the ticket's case 2 with those added. Start with `--seed 1`, and the usual beat of a second.

| Beat | Input |
|-|-|
| 0 | `resident ann` and `marshal max dragon`. Max sends `halt 8`, and then 100 empty lines |
| 2 | Max's connection closes. Kim then sends `marshal kim dragon` |

**Right:** kim gets the dragon, it moves on beat 3, and the show doesn't break, as happens without the
empty lines. README.md calls off a marshal's orders "however their connection ends", and NOTES.md says
"as soon as they can be". Nobody needs this halt.

**Seen:** kim gets "no, that unit has a marshal". `units` still shows max and his halt on beat 6, and
the show breaks on beat 5.

With `halt 8 at E`, 500 empty lines and a close or a reset on beat 1, the dragon halts some 35 beats
after max has gone, and the show breaks on beat 42. That's what the ticket set out to stop. With 500
lines of `units` in their place and a close, the halt was gone when I looked, on beat 3.

### For the owner to decide
README.md or NOTES.md allows the first three, and the fourth is the listener's own limit.

1. **Should a route count on a halt that's sure to be called off first?** In question 1 above, another
   resident had to change her mind. Here nobody else does anything once the route is given. With
   `--seed 1`, ann and then bob join and `follow` on beat 0, and max leads the dragon. On beat 28 ann
   sends `ask`, and max `grant ann`.
   - Max then sends `halt 8 at E` and `quit`. On beat 36, bob's `follow` says that he arrives on beat 50.
     The halt goes once ann no longer needs it, and he arrives on beat 99.
   - Or max just sends `quit`. On beat 29, ann's `route square` says "in 19 beats: `follow` takes you",
     and her `follow square` at once takes 52. Setting out gives up the promise that kept the halt, so
     she can't take that route by `cross E` either.
2. **Should repeating `cross` bring you back?** With `--seed 1`, ann sends `follow` on beat 0 and
   `cross F` on beat 14. She sends it again on beat 21, just as she has stepped out, and gets the same
   "ok, you set out for F". She is across on beat 26, and back where she began on beat 32.
3. **Should a halt at a crossing on the other street come with a warning?** With ann waiting at F as in
   2, the fiddles' `halt 8 at D` on beat 17 is answered and announced as "halts for 8 beats at D". They
   are on the inner street, so they stand on F itself, and her gap moves from beat 21 to 28.
4. **Should the marshals' ten places be kept when fewer than 200 connections fit?** With a hard limit
   of 256 open files, 160 residents filled the server. The next caller got "the server is full" with all
   ten units free, despite rule 10. The log says to raise the limit. A soft limit of 256 did no harm.
