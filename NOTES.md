# Notes

## Rules that must always hold
1. Every group marches exactly once.
2. Every request that the marshal has accepted is honored. So a parade's accepted requests can
   always be kept together.
3. A request is only refused as a contradiction if it can't be kept together with the accepted
   ones, and the refusal names those that it conflicts with.
4. A group's assembly point is the lengths and gaps ahead of it, added up in whole meters, so no
   two groups are sent to the same piece of street.
5. Horses never stand near another group's drums without a warning.
6. A position is only called possible if the group could march there with every promise kept, and
   the position that it has is always among them.
7. Only a marshal decides a request, and no leader asks or withdraws for another's group.
8. A token that has ended starts nothing more, even by a call that was still being sent.
9. No order that keeps every promise puts a group further forward without putting a more senior
   group further back.
10. Two groups that no accepted request names march by seniority. Here and in rule 9, an edition
    that's published with `keep_sequence` has the sequence of the one before in place of seniority,
    in which a new group stands for the dropped-out one whose name it has.
11. An edition never changes once it's published, whatever happens to its groups, requests or parade.
12. When it's published, an edition has every group exactly once, honors every accepted request, and
    has exact assembly points and warnings.
13. An edition is never said to stand if following it would leave a group out, break a promise, put
    two groups closer than the gap, or bring horses near drums without a warning.
14. A parade's editions are numbered from 1, with none skipped or repeated.
15. A request to march directly behind always names the group's own band.
16. A group's entry and that request change together, or neither does.
17. Once a marshal is locked out, no token that they issued works, unless it's from before issuers
    were recorded.
18. A retried accept never undoes a later decision, for the day that its key lasts.
19. An accepted request to march directly behind a band never ends because that band drops out.
20. An edition is never said to stand while it gives a remaining group's name to another group.
21. A change of band whose accepted request can't be kept gets 409 `contradiction` and saves nothing,
    even when two groups want to swap bands.

## Other rules
**Groups**
- A parade has up to 500 groups. Lengths are 1 to 1,000 meters, and distances 0 to 1,000.
- A name is used once in a parade, whatever its case and the spaces around it.
- An earlier `since_year` is more senior. In the same year, the group that was entered first is.
- Riders have horses and bands have drums, and other kinds have neither, unless the entry says so.
- The marshal names a group's own band in its entry. Several groups may share a band, and a band may
  have a band of its own, so a block can have any length.
- A group's own band is another band in its parade, and can't change its kind while it's named so.
- A group that drops out takes along its requests, and those of others that name it. Rule 19 is
  all that stops a drop-out, and that refusal doesn't use up an `Idempotency-Key`.

**Requests**
- "Ahead of" means anywhere ahead. Only accepted requests bind, so pending ones may contradict.
- A request starts as pending. The database refuses any other, even from an import.
- A group makes the same request once. To ask afresh, it withdraws the old one.
- A group that's given another band takes its request to march directly behind along, under the same
  id. A pending or accepted one keeps its status. A refused or declined one becomes pending, with no
  refusal. No other request changes, and a group that has none doesn't gain one.
- A group can't be left without a band until that request is withdrawn, whatever its status.
- A change of band is only judged if the request is accepted, and then without the promise about the
  old band. Its refusal calls the groups by their saved names, even if the call gave a new one.
- A refused or declined request can be accepted later, and is then judged again.
- A retried accept gets its first reply even once the request has been withdrawn or has moved.
- An accept that never got as far as being saved has no first reply, so its retry is judged.
- A key belongs to the marshal's account, so it outlasts a renewed token.
- An accept whose token ends just after it's saved gets 409 `already_done`, however it was judged.
- A refusal shows one chain, as it stood then. There may be others, which show once it's broken.

**The order**
- Of the orders that keep every promise, it's the one with the most senior group furthest forward,
  then the second most senior, and so on. So a young group that's promised a place ahead of an old
  one moves up, no further than it must. The sequence of the requests doesn't matter.
- The most senior group has the first of its possible positions, and a block goes by its most senior
  group, wherever in the block that stands.
- Publishing doesn't freeze it, so every change to the groups or the accepted requests shows at once.
- An assembly point is where the group's front stands, in meters behind the head of the parade.
- Near is 30 meters, unless the parade sets its own `drum_distance_m`.
- Horses and drums are measured by the street between their two groups, and exactly
  `drum_distance_m` is near. A group's own drums don't count. A warning never changes the order.
- Possible positions ignore seniority, and may have holes, since nobody can stand inside a block.
- They may be incomplete in a very tangled parade, since the whole parade shares one limit on the
  search. Each position that wasn't settled is then in the group's `undecided_positions`.

**Editions**
- An edition shows the parade as the call found it. A change that races it shows in `published`.
- A parade whose groups have all dropped out gets `no_groups`, and its latest edition stands.
- A new name or length makes a new edition possible, but isn't among its `changes` unless a group
  moves or is `misnamed`. No other new name stops an edition from standing.
- A group that the edition lacks is only `unplaced`, whatever its name.
- A group that drops out and is entered again is a new group, even under the same name. It only
  takes its old rank from the latest edition, so not once another has been published without it.
- `keep_sequence` yields to the accepted requests, as seniority does, and isn't remembered.
- `new_warnings` are sorted by where the horses stand among the remaining groups, and then the drums.
- A warning of one group's horses and another's drums doesn't cover the same two the other way round.
- A warning that's no longer needed doesn't stop an edition from standing.
- A parade that doesn't exist gets a plain 404, and not `not_published`.

**Accounts**
- Every member may read every parade, group and request. Only marshals see the accounts.
- MARSHAL_TOKEN always signs in as the first account, and only ends when that setting is changed.
  A token that's issued for the first account is like any other marshal's.
- Every marshal's token that MARSHAL_TOKEN issues counts as a lock-out, even if it's handed over.
- A leader's token goes by who issued it, and not by who issued the account's earlier ones.
- Any marshal may add a marshal's account, but it has no token until MARSHAL_TOKEN issues one.
- Members' calls aren't limited.
