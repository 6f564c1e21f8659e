# Notes

## Open questions
SPEC.md leaves these open. Each has the answer that the program goes by.

- **What makes a band a group's own?** The marshal names it in the group's entry. Several groups
  may share a band, and a band may have a band of its own, so a block can have any length.
- **How does seniority choose?** Of the blocks that are free to go next, the one with the most
  senior group goes. So when a young group is promised a place ahead of an old one, the old one
  drops back behind it, and may be passed by others. The young one doesn't move up. One such promise
  can send the oldest group from first to last. The alternative is to move the young one up to it.
- **How near is near?** Each parade has its own distance, which is 30 meters unless it's set.
- **May a group's possible positions be incomplete?** Finding them all is NP-hard, so the search has
  a limit, which the whole parade shares. If it's reached, each position that wasn't settled is in
  the group's `undecided_positions`. In trials that took hundreds of groups, with lone ones that
  each wait for several equal blocks. The alternative is to give just the earliest and the latest.
- **Should a lock-out end what the account has set up?** It ends only that account's token. Any
  marshal can issue a token for any account, including the first, and those go on working. So after
  locking out a marshal who isn't trusted, issue new tokens for all the accounts.
- **Should a member's calls be limited?** They aren't, since members are trusted. Each change that
  has an `Idempotency-Key` stores about 800 bytes for a day, so a leader's script could fill a disk.

## Rules that must always hold
1. Every group marches exactly once.
2. Every request that the marshal has accepted is honored. So a parade's accepted requests can
   always be kept together.
3. A request is only refused as a contradiction if it can't be kept together with the accepted
   ones, and the refusal names those that it conflicts with.
4. A group's assembly point is the lengths and gaps ahead of it, added up in whole meters, so no
   two groups are sent to the same piece of street.
5. Horses never stand near another group's drums without a warning.
6. A position is only called possible if the group could march there with every promise kept, and
   the position that it has is always among them.
7. Only a marshal decides a request, and no leader asks or withdraws for another's group.
8. A token that has ended starts nothing more, even by a call that was still being sent.

## Other rules
**Groups**
- A parade has up to 500 groups. Lengths are 1 to 1,000 meters, and distances 0 to 1,000.
- A name is used once in a parade, whatever its case and the spaces around it.
- An earlier `since_year` is more senior. In the same year, the group that was entered first is.
- Riders have horses and bands have drums, and other kinds have neither, unless the entry says so.
- A group's own band is another band in its parade, and can't change its kind while it's named so.
- A group that drops out takes along its requests, and those of others that name it.

**Requests**
- "Ahead of" means anywhere ahead. Only accepted requests bind, so pending ones may contradict.
- A request starts as pending. The database refuses any other, even from an import.
- A group makes the same request once. To ask afresh, it withdraws the old one.
- A group's own band can't be changed until its request to march behind it is withdrawn.
- A refused or declined request can be accepted later, and is then judged again.
- A refusal shows one chain, as it stood then. There may be others, which show once it's broken.

**The order**
- It's never frozen, so every change to the groups or the accepted requests shows at once.
- An assembly point is where the group's front stands, in meters behind the head of the parade.
- Horses and drums are measured by the street between their two groups, and exactly
  `drum_distance_m` is near. A group's own drums don't count. A warning never changes the order.
- Possible positions ignore seniority, and may have holes, since nobody can stand inside a block.

**Accounts**
- Every member may read every parade, group and request. Only marshals see the accounts.
- An account is locked out by issuing a new token and not handing it over. MARSHAL_TOKEN always
  signs in as the first account, and only ends when that setting is changed.
