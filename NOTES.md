# Notes

## Rules that must always hold
1. Every group marches exactly once.
2. Every request that the marshal has accepted is honored. So a parade's accepted requests can
   always be kept together.
3. A group's assembly point is the lengths and gaps ahead of it, added up in whole meters, so no
   two groups are sent to the same piece of street.
4. Horses never stand near another group's drums without a warning.
5. No order that keeps every promise puts a group further forward without putting a more senior
   group further back. So two groups that no accepted request names march by seniority. An edition
   that's published with `keep_sequence` has the kept ranks in place of seniority.
6. A position is only called possible if the group could march there with every promise kept, and
   the position that it has is always among them.
7. A request is only refused as a contradiction if it can't be kept together with the accepted
   ones, and the refusal names those that it conflicts with.
8. A request to march directly behind always names the group's own band, so the entry and the
   request change together, or neither does.
9. A promise to march directly behind a band is never lost to that band's drop-out or to a change of
   band. A call that would lose it gets 409 and saves nothing, even if two groups want to swap bands.
10. An edition keeps rules 1 to 4 when it's published, and has no false warning. It never changes
    afterwards. A parade's editions are numbered from 1, with none skipped or repeated.
11. An edition is never said to stand if following it would leave a group out, break a promise, put
    two groups closer than the gap, bring horses near drums without a warning, or give a remaining
    group's name to another group.
12. Only a marshal decides a request, and no leader asks or withdraws for another's group.
13. A token that has ended starts nothing more, even by a call that was still being sent. A marshal's
    lock-out ends every token that they issued, unless it's from before issuers were recorded.
14. A retried accept never undoes a later decision, for the day that its key lasts.

## Other rules
**Groups**
- A parade has up to 500 groups. Lengths are 1 to 1,000 meters, distances 0 to 1,000, and years 1 to
  9999. A name has 1 to 100 characters.
- A name is used once in a parade, whatever its case and the spaces around it.
- An earlier `since_year` is more senior. In the same year, the group that was entered first is.
- Riders have horses and bands have drums, and other kinds have neither, unless the entry says so.
- A group's own band is another band in its parade, and can't change its kind while it's named so.
  Several groups may share a band, and a band may have one of its own, so a block can have any length.
- A group that drops out takes along its requests, and those of others that name it. Only rule 9
  stops a drop-out.

**Requests**
- "Ahead of" means anywhere ahead. Only accepted requests bind, so pending ones may contradict.
- A request starts as pending. The database refuses any other, even from an import.
- A group makes the same request once. To ask afresh, it withdraws the old one.
- A refused or declined request can be accepted later, and is then judged again.
- A refusal shows one chain, as it stood then. There may be others, which show once it's broken.
- A change of band never makes a request. It's judged without the promise about the old band, and its
  refusal calls the groups by their saved names, even if the call gave a new one.

**Retries**
- A retried accept gets its first reply even once the request has been withdrawn or has moved.
- A key belongs to the marshal's account, so it outlasts a renewed token.
- An accept whose token ends just after it's saved gets 409 `already_done`, however it was judged.

**The order**
- An assembly point is where the group's front stands, in meters behind the head of the parade.
- Horses and drums are near if the street between their two groups is at most `drum_distance_m`, which
  is 30 unless the parade sets it. A group's own drums don't count. A warning never changes the order.
- Possible positions ignore seniority, and may have holes, since nobody can stand inside a block. The
  whole parade shares one limit on the search for them.

**Editions**
- An edition shows the parade as the call found it. A change that races it shows in `published`.
- If all of a parade's groups have dropped out, its latest edition stands.
- A group that's entered again only takes its old rank from the latest edition, so not once another
  has been published without it.
- `keep_sequence` isn't remembered for the next edition.
- `new_warnings` are sorted by where the horses stand among the remaining groups, and then the drums.
- A warning of one group's horses and another's drums doesn't cover the same two the other way round.
- A parade that doesn't exist gets a plain 404, and not `not_published`.

**Accounts**
- MARSHAL_TOKEN always signs in as the first account, and only ends when that setting is changed.
  A token that's issued for the first account is like any other marshal's.
- A new account has no token until one is issued.
- Every marshal's token that MARSHAL_TOKEN issues counts as a lock-out, even if it's handed over.
- A leader's token goes by who issued it, and not by who issued the account's earlier ones.
- Members' calls aren't limited.
