# Account export in parts

A TCP server that keeps customers' records, and lets each customer download them all while the account stays in use.

`EXPORT` fixes a moment and plans numbered parts of a size that you choose. Each part is built only when it's fetched, in any order and from any byte, and it's the same every time, even after edits or a restart. `CLOSE` adds a supplement with what has been added, edited or deleted since. `MANIFEST` gives the counts and checksums. An export can be of just one folder, or any other prefix of the keys. A customer who has every part of their whole account can then leave for good.

## Running it

    stet build
    TOKENS=ann:0123456789abcdef0123456789abcdef tmp/main --listen 127.0.0.1:7000 --data data

`TOKENS` lists each account as `name:token`, with commas between them. Make real tokens from 16 random bytes. The server has no TLS, so put a TLS proxy in front of it if clients are on other machines.

Then, in bash:

    exec 3<>/dev/tcp/127.0.0.1/7000
    printf '%s\n' 'AUTH 0123456789abcdef0123456789abcdef' \
      'PUT diary 5' hello 'PUT photo 3' cat 'EXPORT 100' \
      'PUT diary 3' bye 'DELETE photo' 'FETCH 1 2' 'FETCH 1 1' \
      'CLOSE 1' 'FETCH 1 3' 'MANIFEST 1' >&3
    timeout 1 cat <&3

The replies end like this, with the checksums shortened here:

    OK 1                        CLOSE: the supplement has one part
    OK 95                       FETCH 1 3
    EDIT diary 3 b49f425a…
    bye
    DELETE photo
    OK 5                        MANIFEST
    snapshot time=… records=2 parts=2
    part 1 bytes=83 added=1 edited=0 deleted=0 checksum=…
    part 2 bytes=81 added=1 edited=0 deleted=0 checksum=…
    supplement time=… records=1 parts=1
    part 3 bytes=95 added=0 edited=1 deleted=1 checksum=…

A crash or a power failure loses nothing that was confirmed. But **if something else cuts the data files short,** such as an incomplete copy or a faulty disk, confirmed changes may be lost, even an `ERASE`, and the server may still start.

### Memory
The memory limit is `STET_MEMORY`, or else the machine's. 256 MB is enough for the largest account, but under 1 GB a neighbor's large transfers may be reset. With 1 GB, nothing that one other account does gets a download cut off. **Add 512 MB for each further account** that may fill its connections with large transfers at the same time. Such an account holds up to 150 MB, and the server begins to cut off slow clients well before its memory is full.

To keep to that, an account's `PUT`s of over 128 KiB take turns, 16 MiB at a time, and so do its `GET`s of such records. One that's stuck keeps its turn until it times out, so use each connection independently of the others. `FETCH` never waits for a turn.

### Open files
The store keeps all of its files open. Set the hard limit (`ulimit -Hn`) to at least **500, plus 150 for each GB of data, plus 2 for each connection.** The server raises the soft limit by itself. Count every account's records and the old versions that exports keep, so an account that's overwritten during an export counts twice. For 33 GB and ten connections, the limit is 5,470. The files take about 50 for each GB, and the rest is for removed data that's still in them.

If open files run out, every account's writes get `ERR down`, even within its quota and with room on the disk, and new connections wait. The log says to raise the limit. Nothing confirmed is lost, so raise it and restart.

### Sweeps
After `DROP` or `ERASE`, a background sweep frees what's no longer needed. Its time depends on how many records it visits, how many bytes, parts and receipts it removes, the disk's speed, and how many other sweeps it takes turns with. A folder's export only visits that folder.

On a fast local disk, allow about a minute for a million small records, and up to ten minutes for a full account that was overwritten during an export (33 GB). The largest possible account also has old versions for all sixteen moments of eight closed exports (290 GB). At that rate it would take an hour and a half, and a slow disk can take many times longer.

## The protocol
A request is a line of words with one space between them. The first has to be `AUTH token`, and the rest apply to that token's account.

| Request | Reply |
|-|-|
| `PUT key size`, then that many bytes and a line ending | `OK`, once it's on disk |
| `GET key` | `OK size`, then that many bytes and a line ending |
| `DELETE key` | `OK` |
| `EXPORT limit` | `OK id parts`, the number in the snapshot. The limit is in bytes, and includes the header lines. |
| `EXPORT limit prefix` | The same, for just the records whose keys begin with the prefix |
| `EXPORTS` | `OK n`, then n lines of `id open\|closed\|leaving time=… limit=…`, with `prefix=…` after that if it has one |
| `MANIFEST id` | `OK n`, then n lines as above |
| `FETCH id part [offset]` | `OK size`, then that many bytes: the part from the offset to its end |
| `CLOSE id` | `OK parts`, the number in the supplement. They're numbered on from the others. |
| `DROP id` | `OK`. The export is gone, and the old versions that it kept are freed. |
| `GOT id part checksum` | `OK`, also if repeated. It saves a receipt for the part. The checksum is the manifest's, in 64 lowercase hex digits. |
| `PENDING id` | `OK n`, then n lines with the numbers of the parts that have no receipt, ascending |
| `LEAVE id` | As `CLOSE`, and the account is frozen at the same moment |
| `STAY` | `OK`. The account isn't frozen any more. The export stays closed, and keeps its receipts. |
| `ERASE id` | `OK`. The account is gone for good, with all its records and exports. |

A key is 1 to 256 printable ASCII characters with no spaces, and a body is any bytes, up to 4 MiB. An account can hold a million records, 16 GiB and eight exports, and have 100 connections at once.

| Error | Meaning | Connection |
|-|-|-|
| `ERR missing` | There's no such record, export or part. | stays open |
| `ERR offset` | The offset is past the end of the part. | stays open |
| `ERR quota` | The account is at one of its limits. | stays open |
| `ERR mismatch` | The checksum isn't the manifest's for that part. | stays open |
| `ERR frozen` | The account is frozen. That stops `PUT`, `DELETE`, `DROP` of the export that it's leaving with, and `LEAVE` with another. | stays open |
| `ERR stale` | A `PUT` or `DELETE` has succeeded since the export was closed, so leave with a newer one. | stays open |
| `ERR partial` | The export has a prefix, so leave with one that has none. | stays open |
| `ERR order` | The account isn't frozen by `LEAVE` with that export. | stays open |
| `ERR pending` | One of the export's parts has no receipt. | stays open |
| `ERR gone` | The account has been erased. `AUTH` gets this too. | closes |
| `ERR busy` | Try again shortly. `AUTH` gets this if the account has all its connections open. | may close |
| `ERR denied` | The first line wasn't `AUTH` with a valid token. | closes |
| `ERR bad` | The request is malformed or out of range. | closes |
| `ERR down` | The disk failed, there's no room for a write, or the server is stopping. | closes |

After `ERR down` or no reply, a write may or may not have happened. Look at `EXPORTS` before you repeat an `EXPORT`. If a reply can't be finished, the connection is reset. What you've received is still good, so resume from there.

Unless memory is short, a download is only cut off once the server has seen no progress for five minutes. Buffers can hide slow reading, since the server sees nothing until a good part of the client's buffer has emptied. With the system's usual buffers a steady 1 KB/s is enough, but a larger buffer, or a proxy's, needs more.

### Parts
A part is a run of entries, in the order of their keys:

    ADD key size sha256\n   body \n
    EDIT key size sha256\n  body \n
    DELETE key\n

The snapshot's parts have only `ADD`, and give the account at the chosen moment. Apply the supplement's parts after them to get the account at closing time. A key may contain `/` and `..`, so don't use it as a file name unchecked.

A part is over the limit only if it's a single entry that can't fit. That never happens with a limit of 4,194,640 or more.

To verify a part, check each body against the SHA-256 in its header line. Then check that the SHA-256 of all the header lines, with their line endings, is the manifest's `checksum`. test/client.py has a client that does so.

### One folder
`EXPORT 1000000 mail/` exports just the records whose keys begin with `mail/`. A prefix is written as a key is, and is compared byte for byte. So case matters, no character is special, and a key that equals the prefix matches.

The snapshot has the matching records of the chosen moment, and the supplement has the changes to matching records, including new ones. Entries keep their whole keys. In the manifest, `records=` counts only the matching records, and the `snapshot` and `supplement` lines end with `prefix=mail/`.

Otherwise it's like any export, and counts toward the eight. But you can't `LEAVE` with it, since `ERASE` would take the other records too. That's so even if every record matches.

### Leaving
1. `EXPORT` with no prefix, and fetch the parts while the account stays in use. Send `GOT` for each one that you've verified and kept. `PENDING` lists the rest.
2. `LEAVE`, which stops all writes and adds the supplement. Fetch its parts and send `GOT` for them too.
3. `ERASE`, or `STAY` if you've changed your mind. If `ERASE` gets no reply, sign in again: `ERR gone` means that it worked, and otherwise you can repeat it.

After `ERASE`, nothing of the account's can be read, and its name can't be used again. A background sweep removes its records, old versions, plans and receipts, and goes on after a restart.

**The bytes may stay in the data folder for up to a day after that sweep,** until the store has rewritten its files. That needs the server to be running, with room on the disk. The account's name stays for good. Backups and the disk's freed blocks aren't wiped.

## How sure it is
**Proved,** for any order of requests and sweeps. src/promises.stet has the main statements.
- Once a part is planned, its bytes stay the same until its export is dropped. Each piece of a download is that part's next bytes, from any offset, whatever is changed between pieces.
- Only `DROP` and `ERASE` remove an export, and `DROP` removes only the one that it names. So dropping one export, and sweeping it, changes no byte of another's parts.
- Once the snapshot is planned, each record of the chosen moment is in exactly one of its parts, with its whole body, and nothing else is. With a prefix, that's each record under it.
- Once the supplement is planned, applying all the parts in order gives the account at closing time. With a prefix, it gives the records under it, and no part mentions any other.
- No part is empty, or over the limit unless it has just one entry. The size, counts and checksum that are saved for the manifest are those of the part that's built. Each body has the size and checksum in its header. `records=` is how many records you have once you've applied the snapshot, or the supplement too.
- `EXPORT` and the first `CLOSE` fix the account as it is then. Those moments, the limit, the prefix, and the count of parts in a planned snapshot or supplement never change. An account's count of writes never goes back, and no export's ID is used again.
- `PUT` saves the bytes that it's given, and `DELETE` removes the record. Both leave the other records alone. They're refused if the account is frozen or erased, a `PUT` would pass a quota or the record to delete is missing, and not otherwise. Exporting, dropping and sweeping keep every current record and its body, unless the account has been erased.
- Each `PUT` and `DELETE` changes the account's totals of records and bytes by just what it adds or removes. Exporting, dropping and sweeping leave them alone. The quotas use those totals.
- An account is only erased while it's frozen, with a receipt for every part of the export that it's leaving with. Applying those parts in order gives the account as it then stands. `ERASE` isn't refused once that's so.
- Only `GOT` adds a receipt, and only with that part's checksum. A receipt stays as long as its export.
- `LEAVE` freezes the account at the export's closing time. It's refused if the export is missing, is stale or has a prefix, or the account is leaving with another, and not otherwise. A frozen account's current records and their bodies don't change, and only `STAY` and `ERASE` end the freeze.
- An erased account stays erased and has no exports, and looking up a record or listing the exports fails. Erasing changes nothing of anyone else's.
- A connection is served only as the account that it signed in to. A request or a sweep changes no other account's records, bodies, exports, plans or receipts. What `GET` finds, and a part's bytes, depend only on the account's own data.

**Where the proofs stop:**
- A receipt doesn't show that you have the part. Its checksum is in the manifest, so an account can be erased with nothing fetched. Send `GOT` only for a part that you've verified and kept.
- A request that's proved not to be refused can still fail because the disk is full or failing, or memory is short. It also has to pass the checks under "Checked as it runs". For the checks on records, bodies, parts, receipts, freezing and erasing, it's only tested that they let every valid change through.
- They take the store on trust: that its tables work as it says, and that a change is saved whole and reads back the same. The proof of a checksum covers up to an exabyte of header lines, and that of `ERASE` not being refused up to 2^50 parts.
- Most of them start from an empty data folder, and follow this code's changes. Data that an earlier build saved is assumed to be as valid, and isn't checked at startup.
- They cover the calls that return. That planning, downloads and sweeps finish without a panic, and that a sweep frees everything, at most 8 MiB of bodies at a time, is only tested. So are the limits on time, memory and open files, including that a neighbor can't get a download cut off.
- They don't cover reading requests or writing replies. So it's only tested that tokens are checked, that a request's key, prefix and numbers are read and passed on rightly, and that a download's pieces are sent in order. The same goes for what every reply says, including its counts and which error it gives, and for a client's being able to split a part back into its entries.
- That `ERASE` and `DROP` work on a full disk isn't proved. They use space that the store sets aside for removals, and `ERASE` is proved to ask for it. They've been tried by hand with an imitation of a full disk, but never with a real one.
- That the other replies give away nothing about another account is only tested. Accounts share a disk, memory and a processor, so one can notice another's load, by delays, `ERR busy`, `ERR down` or a reset connection.

**Checked as it runs,** which also covers older data:
- A change isn't saved if it would edit a stored body, remove a body without its version, alter a planned part, or alter which version of one of its records an export sees.
- Nor is it saved if it would alter an export's moments, prefix or finished counts, use an ID again, or turn an account's count of writes back.
- Nor if it would move a frozen account past its export's closing time, erase one that lacks a receipt or whose export has a prefix, bring an erased one back, save a receipt that doesn't match its part, or remove one before its export.
- Planning an export with no prefix only finishes if the parts add up to the account's count of records.
- A download's last piece is only sent if its header lines match the manifest's checksum. The server doesn't hash the bodies again.

**Tested:**
- Random writes, exports with and without prefixes, closings, drops, receipts, freezes and erasures are compared with a model that copies the whole account. That covers identical bytes, resuming, each record in one part, the supplement, the manifest, that sweeps leave only the bodies that are needed, and that an erased account's sweep leaves none of its records, bodies, plans or receipts.
- Each check on a change refuses a bad one, and allows all of the model's.
- The whole server runs in a simulation with racing clients, crashes, power failures and disk faults. That's the only evidence, along with the scripts, that what's confirmed survives a crash. Other tests there cover signing in, the limit on connections, prompt replies, the timeouts, large transfers' turns, sweeps while the clock jumps, `EXPORTS` after a lost reply, writes that race with `LEAVE`, and that an erased account's bytes are out of the files in a day.
- The same random requests get the same replies, apart from their times, whether an account has the server to itself or has neighbors that use the same keys and IDs.
- Scripts run the built server with the largest records, a kill in the middle of a download, too little memory, closings that overtake an `EXPORT`, accounts that leave all their connections stuck or slow, a folder in the middle of a large account, a hundred folders in turn, and a kill just after a large account is erased. slow/full_account.sh exports and erases a million records and 1 GiB with 256 MB of memory, and exports a folder of 998,000 records. The other scripts in slow/ try slow downloads in real time, and the limit on open files. A full 16 GiB account has been exported once, by hand, with the same limit.
