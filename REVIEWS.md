# Reviews

## 2027-01-08, at 9db4c5c: no bug found

**Tried on the built server**
- 70,000 random changes in 500 parades of up to eight groups, against a separate model that tries
  every order. Entries, requests, order, positions, warnings, editions and `published` always agreed.
  Of the changes of band, 2,112 moved a request, in each status, and 844 were contradictions. Every
  chain was true, and had no needless link.
- Eight callers changing bands, asking, accepting, withdrawing and publishing on two copies, one of
  which was killed 29 times. No call got a 5xx, no edition was lost or changed, and no request was
  seen to name any but its group's own band.
- 900 moves of one or two promises in plain SQL. The database refused just the impossible ones.
- Strangers, another group's leader, ended tokens and reused keys. Odd names, bodies, ids and pages.
- Parades of 100 to 500 groups with random promises, and a block of 499. With 124,000 promises, a
  change of band took 0.2 s and publishing 0.5 s. The slowest puzzle of positions took 2 s, and 16
  calls for it at once didn't hold up other callers.

**For the owner to decide.** README.md or NOTES.md allows each of these, and each was seen.
1. **Locking out a marshal doesn't end the tokens that they issued.** A second marshal called
   `POST /accounts/1/token` and was then locked out. That token still gave them a marshal's rights.
   README.md says to issue new tokens for every account. Should a lock-out do that itself?
2. **Two groups can't swap bands.** Pänz are promised the place behind Kapelle, and Jecken the one
   behind Fanfaren. Giving either the other's band gets 409 `contradiction`, where the ticket says
   200. So the marshal still has to withdraw, ask and accept again, and an edition published in
   between may part a group from its band. This is the open question in NOTES.md.
3. **If the old band drops out first, the promise is lost without a word.** After Kapelle is deleted,
   Pänz have no band, their accepted request gets 404, and the edition still stands. So there's
   nothing to take along to a replacement. The marshal has to know to change the band first.
4. **A refusal can outlive its reason.** Jecken are refused the place behind Kapelle, since Pänz have
   it. Once Pänz have moved to Fanfaren, the refusal still says "because Pänz marches directly behind
   Kapelle", and nothing tells the marshal that accepting it would now work.
5. **Possible positions can be incomplete with few requests to march ahead.** 250 groups, as 25 blocks
   of eight and 50 lone groups that each wait for two blocks, left 8,005 `undecided_positions`. The
   reply says so, and none of the random parades had any.

## 2027-01-08, at fb3b9cb: no bug found

A second look at the same code, in places that the review above left out.

**Tried on the built server**
- 1,500 parades of up to 94 groups in up to 17 blocks, against a separate exact model. The order, the
  possible positions and a `keep_sequence` edition with a newcomer always agreed. Each of about 2,300
  refusals had a true chain with no needless link.
- 252 parades of up to 500 groups, mostly of equal blocks with a few lone groups. None had undecided
  positions, and the slowest order took 0.3 s.
- 1,952 cut connections to the database, 727 of them just after a commit. Those calls got 503, or
  now and then 500. Retried under their keys, none was lost or done twice. A change that waited on
  another session's lock got 503 after 30 s and saved nothing.
- Upgrading the databases of 5fc34d4 and cc73a59 while the old build was still serving, and then a
  dump and restore. Entries, requests, tokens, kept replies and editions all came through.
- Up to 64 callers entering, asking, accepting and dropping out in one full parade, 499 groups racing
  for one band, and 32 reads of the largest edition at once. None got a 5xx, and no 501st group got in.
- Accepts among 124,000 promises, with the database's statistics stale in two ways, took under 0.4 s.
- Paging through 500 editions from racing publishers, a change of leader, and odd patches and names.

**For the owner to decide.** README.md or NOTES.md allows each of these, and each was seen. The five
above are still open.
1. **`keep_sequence` can move far more groups, though README.md offers it to move fewer.** After an
   edition of 50 groups, the second was deleted and entered again, as after a slip. With
   `keep_sequence` it ranked last, and the next edition had 50 `changes`. With `{}` it had two. The
   marshal can't preview a kept sequence, and an edition can't be taken back.
2. **An accept ignores its `Idempotency-Key`, so a late retry can undo a decline.** An accept was
   refused with 409. The request was then declined, and the promise in its way withdrawn. The same
   accept under the same key now got 200, and made the promise. README.md offers keys only for calls
   that create something, but a decline and a change to an entry honor them too.
3. **Groups that swap names aren't told.** Funken and Jecken were published, and then given each
   other's names, as when two entries were mixed up. The edition still stood, with each name at the
   other's assembly point, and the next edition had no `changes`.
