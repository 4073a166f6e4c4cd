# Notes

## Open questions about the spec
None.

## Rules that must always hold
1. If I fetch a part twice, or resume it, I get the same bytes, whatever was edited in between and whichever other exports were dropped.
2. Every record that I had at the chosen moment is in exactly one part, whole. If I gave a prefix, that's every record under it, and no part has a record from outside it.
3. My parts plus the supplement are exactly my account at closing time, or if I gave a prefix, exactly my records under it.
4. No part is larger than the limit that I chose, unless it's one record that can't fit.
5. The manifest's counts, sizes and checksums match what I download.
6. Nobody else can read or change my records or my exports, and I lose nothing when another account is erased.
7. What the server has confirmed is still there after a crash.
8. My account is erased only after I've given a receipt for every part of one export, and those parts add up to exactly my account as it then stands, with every confirmed write.
9. Once `LEAVE` is confirmed, my records don't change until `STAY` or `ERASE`, whoever is writing, even across a crash.
10. Once `ERASE` is confirmed, no new request can read anything of mine.
11. With 1 GB, one other account can't get my download cut off.

## Other rules
### Exports
- An export never expires. It keeps its old versions, including those of deleted records, until it's dropped or the account is erased. They don't count toward the account's quota.
- Export IDs count from 1 in each account, and aren't used again after a `DROP`.
- What's in an export depends on the order of the writes. The manifest's times come from the server's clock, and are only labels.
- Only the first `CLOSE` fixes the closing time. Later ones give the same reply, and later edits need a new export. The account stays in use.
- The supplement has each record's net change. One that was added and then deleted isn't in it. One that was written again with the same bytes, or deleted and then added, is an `EDIT`.
- An empty snapshot or supplement has no parts.
- If planning is interrupted, the moment stays fixed, and the next request that needs the plan finishes it.
- `EXPORTS` waits for the changes that are being saved, so it shows any export that the server has begun.

### Dropping
- `DROP` cuts off any download of that export, and `ERASE` any download of the account's.
- A dropped export counts toward the eight until it has been swept, which begins at once. Meanwhile `EXPORT` may get `ERR busy`.
- Changing the clock doesn't affect a sweep. One that fails is logged, and tried again after ten seconds.
- A folder's export that an earlier build began may have kept old versions outside its folder, so its sweep visits the whole account.

### Leaving
- `PENDING` lists the parts that lacked a receipt at one moment, whatever receipts arrive while it's being read.
- A `GOT` with a malformed checksum gets `ERR bad`, whatever its export and part.
- A `LEAVE` that gets `ERR partial` doesn't close the export. `ERR frozen` and `ERR stale` come ahead of that error.
- `STAY` works on a full disk, so that a customer can go back to deleting records. `GOT` and `LEAVE` need room, as a write does.
- An erased account gets `ERR gone` in place of `ERR bad` too, and at `AUTH` in place of `ERR busy`, even with a new token. A `PUT`'s body is read first.
- Besides its name, an erased account keeps only its counts of writes and exports.

### Waiting
- A connection is closed after five idle minutes. A request may take five minutes to arrive, with no pause over 30 seconds.
- A `PUT` that waits for its turn gets its five minutes from when the turn comes. A `GET` that waits gives the record as it is then.
- While memory is short, a download may be cut off after as little as two seconds without progress, or after waiting 30 seconds for memory.
