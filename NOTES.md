# Notes

## Open questions
SPEC.md leaves these open. Each has the answer that the program goes by.

- **What makes a band a group's own?** The marshal names it in the group's entry. Several groups
  may share a band, and a band may have a band of its own, so a block can have any length.
- **How does seniority choose?** Of the blocks that are free to go next, the one with the most
  senior group goes. So when a young group is promised a place ahead of an old one, the old one
  drops back behind it, and may be passed by others. The young one doesn't move up.
- **How near is near?** Each parade has its own distance, which is 30 meters unless it's set.

## Rules that must always hold
1. Every group marches exactly once.
2. Every request that the marshal has accepted is honored.
3. A request is only refused as a contradiction if it can't be kept together with the accepted
   ones, and the refusal names those that it conflicts with.
4. A group's assembly point is the lengths and gaps ahead of it, added up in whole meters, so no
   two groups are sent to the same piece of street.
5. Horses never stand near another group's drums without a warning.
6. A position is only called possible if the group could march there with every promise kept.
7. Only a marshal decides a request, and no leader asks or withdraws for another's group.
