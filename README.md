# Account export in parts

This is a TCP server that keeps customers' records, and lets each customer download all of theirs. The download may take days, and the account stays in use meanwhile.

An export fixes a moment, and divides the records of that moment, the *snapshot*, into numbered parts of a size that the customer chooses. The parts can be fetched in any order and resumed from any byte, and they're the same every time, even after edits or a restart. Closing the export adds a *supplement* with what has been added, edited or deleted since, and a *manifest* gives each part's counts and checksum. A customer can also export just one folder, or take their whole account and then have it erased.

## Running it
Build the server and start it:

    stet build
    TOKENS=ann:0123456789abcdef0123456789abcdef tmp/main --listen 127.0.0.1:7000 --data data

`TOKENS` lists each account as `name:token`, with commas between them. Make real tokens from 16 random bytes. The server has no TLS, so put a TLS proxy in front of it if clients are on other machines.

Then run this in bash, in a second terminal. It saves two records and exports them, changes both, and then downloads the two parts and the supplement.

    exec 3<>/dev/tcp/127.0.0.1/7000
    printf '%s\n' 'AUTH 0123456789abcdef0123456789abcdef' \
      'PUT diary 5' hello 'PUT photo 3' cat 'EXPORT 100' \
      'PUT diary 3' bye 'DELETE photo' 'FETCH 1 1' 'FETCH 1 2' \
      'CLOSE 1' 'FETCH 1 3' 'MANIFEST 1' >&3
    timeout 1 cat <&3

With a new data folder, it prints the left column below, where the times and checksums are shortened.

    OK                          AUTH
    OK                          PUT diary
    OK                          PUT photo
    OK 1 2                      EXPORT: export 1 has two parts
    OK                          PUT diary
    OK                          DELETE photo
    OK 83                       FETCH 1 1: the diary as it was
    ADD diary 5 2cf24dba…
    hello
    OK 81                       FETCH 1 2: the photo that has since been deleted
    ADD photo 3 77af778b…
    cat
    OK 1                        CLOSE: the supplement has one part
    OK 95                       FETCH 1 3: both changes
    EDIT diary 3 b49f425a…
    bye
    DELETE photo
    OK 5                        MANIFEST
    snapshot time=… records=2 parts=2
    part 1 bytes=83 added=1 edited=0 deleted=0 checksum=…
    part 2 bytes=81 added=1 edited=0 deleted=0 checksum=…
    supplement time=… records=1 parts=1
    part 3 bytes=95 added=0 edited=1 deleted=1 checksum=…

## The protocol
A request is a line of words with one space between them. A connection's first request has to be `AUTH token`, and the later ones apply to that token's account.

| Request | Reply |
|-|-|
| `PUT key size`, then that many bytes and a line ending | `OK`, once it's on disk |
| `GET key` | `OK size`, then that many bytes and a line ending |
| `DELETE key` | `OK` |
| `EXPORT limit` | `OK id parts`, the number in the snapshot. The limit is in bytes, and includes the header lines. |
| `EXPORT limit prefix` | The same, for just the records whose keys begin with the prefix |
| `EXPORTS` | `OK n`, then n lines of `id open\|closed\|leaving time=… limit=…`, with `prefix=…` after that if it has one |
| `MANIFEST id` | `OK n`, then n lines as in the example above |
| `FETCH id part [offset]` | `OK size`, then that many bytes: the part from the offset to its end |
| `CLOSE id` | `OK parts`, the number in the supplement. They're numbered on from the others. |
| `DROP id` | `OK`. The export is gone, and the old versions that it kept are freed. |
| `GOT id part checksum` | `OK`, also if repeated. It saves a receipt for the part. The checksum is the manifest's, in 64 lowercase hex digits. |
| `PENDING id` | `OK n`, then n lines with the numbers of the parts that have no receipt, ascending |
| `LEAVE id` | As `CLOSE`, and the account is frozen at the same moment |
| `STAY` | `OK`. The account isn't frozen any more. The export stays closed, and keeps its receipts. |
| `ERASE id` | `OK`. The account is gone for good, with all its records and exports. |

A key is 1 to 256 printable ASCII characters with no spaces, and a body is any bytes, up to 4 MiB. An account can hold a million records, 16 GiB and eight exports, and have 100 connections at once.

| Error | Meaning | Connection |
|-|-|-|
| `ERR missing` | There's no such record, export or part. | stays open |
| `ERR offset` | The offset is past the end of the part. | stays open |
| `ERR quota` | The account is at one of its limits. | stays open |
| `ERR mismatch` | The checksum isn't the manifest's for that part. | stays open |
| `ERR frozen` | The account is frozen. That stops `PUT`, `DELETE`, `DROP` of the export that it's leaving with, and `LEAVE` with another. | stays open |
| `ERR stale` | A `PUT` or `DELETE` has succeeded since the export was closed, so leave with a newer one. | stays open |
| `ERR partial` | The export has a prefix, so leave with one that has none. | stays open |
| `ERR order` | The account isn't frozen by `LEAVE` with that export. | stays open |
| `ERR pending` | One of the export's parts has no receipt. | stays open |
| `ERR gone` | The account has been erased. `AUTH` gets this too. | closes |
| `ERR busy` | Try again shortly. `AUTH` gets this if the account has all its connections open. | may close |
| `ERR denied` | The first line wasn't `AUTH` with a valid token. | closes |
| `ERR bad` | The request is malformed or out of range. | closes |
| `ERR down` | The disk failed, there's no room for a write, or the server is stopping. | closes |

### Failed and slow requests
After `ERR down` or no reply, a write may or may not have happened. Look at `EXPORTS` before you repeat an `EXPORT`. If a reply can't be finished, the connection is reset. What you've received is still good, so resume from there.

Unless memory is short, a download is only cut off once the server has seen no progress for five minutes. Buffers can hide slow reading, since the server sees nothing until a good part of the client's buffer has emptied. With the system's usual buffers a steady 1 KB/s is enough, but a larger buffer, or a proxy's, needs more.

An account's `PUT`s of over 128 KiB take turns, 16 MiB at a time, and so do its `GET`s of such records. One that's stuck keeps its turn until it times out, and the others wait for as long as that takes, so use each connection independently of the others. `FETCH` never waits for a turn.

### Parts
A part is a run of entries, in the order of their keys:

    ADD key size sha256\n   body \n
    EDIT key size sha256\n  body \n
    DELETE key\n

The snapshot's parts have only `ADD`, and give the account at the chosen moment. Apply the supplement's parts after them to get the account at closing time. A key may contain `/` and `..`, so don't use it as a file name unchecked.

A part is over the limit only if it's a single entry that can't fit. That never happens with a limit of 4,194,640 or more.

To verify a part, check each body against the SHA-256 in its header line. Then check that the SHA-256 of all the header lines, with their line endings, is the manifest's `checksum`. test/client.py has a client that does so.

### One folder
`EXPORT 1000000 mail/` exports just the records whose keys begin with `mail/`. A prefix is written as a key is, and is compared byte for byte. So case matters, no character is special, and a key that equals the prefix matches.

The snapshot has the matching records of the chosen moment, and the supplement has the changes to matching records, including new ones. Entries keep their whole keys. In the manifest, `records=` counts only the matching records, and the `snapshot` and `supplement` lines end with `prefix=mail/`.

Otherwise it's like any export, and counts toward the eight. But you can't `LEAVE` with it, since `ERASE` would take the other records too. That's so even if every record matches.

### Leaving
1. `EXPORT` with no prefix, and fetch the parts while the account stays in use. Send `GOT` for each one that you've verified and kept. `PENDING` lists the rest.
2. `LEAVE`, which stops all writes and adds the supplement. Fetch its parts and send `GOT` for them too.
3. `ERASE`, or `STAY` if you've changed your mind. If `ERASE` gets no reply, sign in again: `ERR gone` means that it worked, and otherwise you can repeat it.

**Send `GOT` only for a part that you really have.** The server can't tell, since the checksum is in the manifest, so an account can be erased with nothing fetched.

After `ERASE`, nothing of the account's can be read, and its name can't be used again. A background sweep removes its records, old versions, plans and receipts, and goes on after a restart.

**The bytes may stay in the data folder for up to a day after that sweep,** until the store has rewritten its files. That needs the server to be running, with room on the disk. The account's name stays for good. Backups and the disk's freed blocks aren't wiped. The bytes of a deleted record or a dropped export also stay until the files are rewritten.

## Operating a server
A crash or a power failure loses nothing that was confirmed. But **if something else cuts the data files short,** such as an incomplete copy or a faulty disk, confirmed changes may be lost, even an `ERASE`, and the server may still start.

### Memory
The memory limit is `STET_MEMORY`, or else the machine's. 256 MB is enough for the largest account, but under 1 GB a neighbor's large transfers may be reset. With 1 GB, nothing that one other account does gets a download cut off. **Add 512 MB for each further account** that may fill its connections with large transfers at the same time. Such an account holds up to 150 MB, and the server begins to cut off slow clients well before its memory is full.

### Open files
The store keeps all of its files open. Set the hard limit (`ulimit -Hn`) to at least **500, plus 150 for each GB of data, plus 2 for each connection.** The server raises the soft limit by itself. Count every account's records and the old versions that exports keep, so an account that's overwritten during an export counts twice. For 33 GB and ten connections, the limit is 5,470. The files take about 50 for each GB, and the rest is for removed data that's still in them.

If open files run out, every account's writes get `ERR down`, even within its quota and with room on the disk, and new connections wait. The log says to raise the limit. Nothing confirmed is lost, so raise it and restart.

### Sweeps
After `DROP` or `ERASE`, a background sweep frees what's no longer needed. Its time depends on how many records it visits, how many bytes, parts and receipts it removes, the disk's speed, and how many other sweeps it takes turns with. An export of one folder only keeps old versions in that folder, so its sweep visits no other records.

On a fast local disk, allow about a minute for a million small records, and up to ten minutes for a full account that was overwritten during an export (33 GB). The largest possible account also has old versions for all sixteen moments of eight closed exports (290 GB). At that rate it would take an hour and a half, and a slow disk can take many times longer.

## What's proved and what's tested
`stet prove --thorough` checks the proofs, whose main statements are in src/promises.stet. `stet test --thorough --scripts` runs the tests, apart from those in slow/.

**These are proved,** for any order of requests:
- A part has the same bytes every time, from any offset, until its export is dropped or the account is erased. No edit changes it, and nor does dropping another export.
- Each record of the chosen moment is in exactly one of the snapshot's parts, whole. Applying those parts and then the supplement gives the account at closing time. With a prefix, the parts have just the records under it.
- No part is over the limit unless it has just one entry. The sizes, counts and checksums that are saved for the manifest are those of the parts.
- `PUT` saves the bytes that it's given, `DELETE` removes the record, and neither touches another record. Exporting and dropping change no current record.
- After `LEAVE`, the records don't change until `STAY` or `ERASE`.
- An account is only erased once it has a receipt for every part of an export that adds up to the whole account as it then stands. It then stays erased, and its records and exports can't be looked up.
- A connection is served only as the account that it signed in to, and changes nothing of any other's. The records and parts that it reads depend only on that account's data.

The proofs trust Stet's libraries, including the store, and leave out some sizes that are far beyond the quotas. They assume that data saved by an earlier build is valid, which isn't checked at startup. They say what a request does if it finishes. A valid one can still fail if the disk is full or failing, or memory is short.

**Some rules are also checked as the server runs,** which covers older data too. It won't save a change that would alter what an export holds, write to a frozen account, or erase one that lacks a receipt. It also holds back the end of a download whose header lines don't match the manifest's checksum. It doesn't hash the bodies again, so verify those yourself.

**These are only tested,** against a simple model, in simulations with racing clients and disk faults, or by scripts that run the built server:
- What the server has confirmed survives a crash or a power failure.
- Tokens are checked, requests are read correctly, and replies are written correctly and in order, including the manifest's lines and the errors.
- Valid requests get past the checks above, and planning, downloads and sweeps finish. A sweep frees all that it should, and an erased account's bytes are out of the files in a day.
- The timeouts work, the figures for memory and open files were enough in the cases tried, and with 1 GB one neighbor can't get a download cut off. The scripts go up to a million records, and a full 16 GiB account has been exported by hand with 256 MB of memory.
- No other reply gives away anything about another account. But accounts share a machine, so one can notice another's load, by delays, `ERR busy`, `ERR down` or a reset connection.
- `ERASE` and `DROP` work on a full disk. That has only been tried by hand with an imitation of one, and never with a real one.
