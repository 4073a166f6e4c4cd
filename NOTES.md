# Notes

## Open questions about the spec
- **What if one record is larger than the size limit?** The spec wants parts limited in size, and also every record whole. Here the record wins: it gets a part to itself, and only such a part is ever over the limit. Refusing would leave a customer unable to close an export after one large edit.
- **What does a part's checksum cover?** The manifest has to exist before any part is built. So the checksum is the SHA-256 of the part's header lines, each of which holds its record's SHA-256. That covers every byte, but isn't what `sha256sum` prints for the file.
- **Does closing end the account?** Here it only fixes the export's second moment. The account stays in use, and the export can be fetched until it's dropped.
- **Who are the customers?** The spec doesn't say how they sign in. Here the operator lists a token for each account when the server starts.
- **How much of the server may one account use?** The spec sets no limit. Here an account gets 100 connections, so that it can't shut the others out. Its memory has no limit of its own: with 256 MB in all, one account's slow downloads of 4 MiB records get other accounts' large requests delayed, refused or reset, and with 1 GB they don't. Allowing each account only a few large transfers at once would stop that, but would stall a client that asks for many parts and reads them in turn.
- **How much disk may exports hold, and for how long?** They never expire, and each keeps up to two old copies of the account, so a 16 GiB account can come to 272 GiB. Counting those toward the quota would refuse edits during a download, and an expiry would cut off a slow one.

## Rules that must always hold
1. If I fetch a part twice, or resume it, I get the same bytes, whatever was edited in between.
2. Every record that I had at the chosen moment is in exactly one part, whole.
3. My parts plus the supplement are exactly my account at closing time.
4. No part is larger than the limit that I chose, unless it's one record that can't fit.
5. The manifest's counts, sizes and checksums match what I download.
6. Nobody else can read or change my records or my exports.
7. What the server has confirmed is still there after a crash.

## Other rules
- An export never expires. It keeps its old versions, including those of deleted records, until it's dropped. They don't count toward the account's quota.
- Only the first `CLOSE` fixes the closing time. Later ones give the same reply, and later edits need a new export.
- The supplement has each record's net change. One that was added and then deleted isn't in it. One that was written again with the same bytes, or deleted and then added, is an `EDIT`.
- An empty account has no parts, and nor does an empty supplement.
- Export IDs count from 1 in each account, and aren't used again after a `DROP`.
- A dropped export counts toward the eight until it has been swept, which usually takes seconds. Meanwhile `EXPORT` may get `ERR busy`.
- `DROP` cuts off any download of that export.
- If planning is interrupted, the moment stays fixed, and the next request that needs the plan finishes it.
- The manifest's times come from the server's clock, and are only labels. What's in an export depends on the order of the writes.
- A connection is closed after five idle minutes. A request may take five minutes to arrive, with no pause over 30 seconds.
- A download is cut off if the client reads nothing for a minute, or for as little as two seconds while memory is short. It can be resumed.
- `EXPORTS` waits for the changes that are being saved, so it shows any export that the server has begun.
- Deleting a record or dropping an export doesn't erase its bytes from the data folder at once. They stay until the store rewrites those files.
