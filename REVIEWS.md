# Reviews

## 2027-01-08, of 7bd8ea7

One small bug. No promise was broken, no points went astray, and nothing panicked.

### What I tried
- On the built server: every command in capitals, odd bytes and names, HTTP, a marshal's connection
  being reset, 40 callers racing for one name and one unit, and a shutdown.
- The beat kept time while 500 visitors flooded `offers`, `gaps` or `look`, while 180 residents flooded
  `route`, and while ten marshals flooded `offers` or `grant` with 188 requests open.
- 1,771 drawn games of 500 beats, with 47,000 grants and marshals who keep leaving, through a
  throwaway caller of the hub. They checked the printed directions, waits, promises and errand points,
  and that an order goes when its marshal has, but never one of a new marshal's.
- Not tried: a connection that goes dead without being closed or reset, which loopback can't show.

### Bug: a grant can set a resident on a route that isn't their quickest
It happens when the grant also frees a halt that a departed marshal left. Start with `--seed 5`.

| Beat | Input |
|-|-|
| 0 | In this order: `resident ann`, `resident bob`, `marshal max mayor`, `marshal kim brass`. Ann and bob send `follow` |
| 26 | Ann sends `follow` |
| 27 | Ann and bob send `ask`. Max sends `grant ann` and `quit`, and the mayor's halt is kept for her |
| 27 | Kim sends `grant bob`, which lets the mayor's halt be called off at once. Bob sends `route` |

**Right:** bob is sent by F, to reach the chapel on beat 43. README.md says "A promise sets you on your
quickest route", and NOTES.md has a `follow` planned without any order that it lets be called off.

**Seen:** he is sent by E, and arrives on beat 46. Yet his `route`, straight after the grant and with
no order or beat in between, gives F and beat 43. So the directions are out of date when he gets them.

The drawn games met this in 7 grants. In some the crossing was right and its times were wrong, as when
the directions said to step out on beat 152, and `route` at once said 146.

### For the owner to decide
README.md or NOTES.md allows each of these, and I saw each on the built server.

1. **Should `route` and `follow` count on a halt whose marshal has left?** This is the first open
   question in NOTES.md, and it can cost most of a lap. With `--seed 1`, ann and then bob join and
   `follow` on beat 0. On beat 27 ann sends `ask`, and max, who leads the dragon, sends `grant ann` and
   `quit`. Bob's `follow` says that he arrives on beat 50, and not that this depends on ann. She sends
   `stop`, and he arrives on beat 99. At the curb he is told the new time of his gap.
2. **Should one marshal be able to hold someone up for good?** The fiddles' marshal sent `halt 8` once
   a lap, two beats before the gap of a resident who waited at A with a grandparent. Her errand of 40
   beats was no further on after 700. Only a promise protects her, and that takes a willing marshal.
3. **Should one address be able to take the whole town?** One client took all 190 residents' places and
   all ten units, and a newcomer was refused both. A line an hour on each connection would keep them.
4. **Should one long line cost a player their score?** A resident with 30 points sent 257 bytes, as a
   slip in pasting might. She was disconnected, and came back with none.
