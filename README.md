# Account export in parts

A TCP server that keeps customers' records, and lets each customer download them all while the account stays in use.

`EXPORT` fixes a moment and plans numbered parts of a size that you choose. Each part is built only when it's fetched, in any order and from any byte, and it's the same every time, even after edits or a restart. `CLOSE` adds a supplement with what has been added, edited or deleted since. `MANIFEST` gives the counts and checksums.

## Running it

    stet build
    TOKENS=ann:0123456789abcdef0123456789abcdef tmp/main --listen 127.0.0.1:7000 --data data

`TOKENS` lists each account as `name:token`, with commas between them. Make real tokens from 16 random bytes. The server has no TLS, so put a TLS proxy in front of it if clients are on other machines.

Then, in bash:

    exec 3<>/dev/tcp/127.0.0.1/7000
    printf '%s\n' 'AUTH 0123456789abcdef0123456789abcdef' \
      'PUT diary 5' hello 'PUT photo 3' cat 'EXPORT 100' \
      'PUT diary 3' bye 'DELETE photo' 'FETCH 1 2' 'FETCH 1 1' \
      'CLOSE 1' 'FETCH 1 3' 'MANIFEST 1' >&3
    timeout 1 cat <&3

The replies end like this, with the checksums shortened here:

    OK 1                        CLOSE: the supplement has one part
    OK 95                       FETCH 1 3
    EDIT diary 3 b49f425a…
    bye
    DELETE photo
    OK 5                        MANIFEST
    snapshot time=… records=2 parts=2
    part 1 bytes=83 added=1 edited=0 deleted=0 checksum=…
    part 2 bytes=81 added=1 edited=0 deleted=0 checksum=…
    supplement time=… records=1 parts=1
    part 3 bytes=95 added=0 edited=1 deleted=1 checksum=…

## The protocol
A request is a line of words with one space between them. The first has to be `AUTH token`, and the rest apply to that token's account.

| Request | Reply |
|-|-|
| `PUT key size`, then that many bytes and a line ending | `OK`, once it's on disk |
| `GET key` | `OK size`, then that many bytes and a line ending |
| `DELETE key` | `OK` |
| `EXPORT limit` | `OK id parts`. The limit is in bytes, and includes the header lines. |
| `EXPORTS` | `OK n`, then n lines of `id open\|closed time=… limit=…` |
| `MANIFEST id` | `OK n`, then n lines as above |
| `FETCH id part [offset]` | `OK size`, then that many bytes: the part from the offset to its end |
| `CLOSE id` | `OK parts`, the number in the supplement. They're numbered on from the others. |
| `DROP id` | `OK`. The export is gone, and the old versions that it kept are freed. |

A key is 1 to 256 printable ASCII characters with no spaces, and a body is any bytes, up to 4 MiB. An account can hold a million records, 16 GiB and eight exports.

| Error | Meaning | Connection |
|-|-|-|
| `ERR missing` | There's no such record, export or part. | stays open |
| `ERR offset` | The offset is past the end of the part. | stays open |
| `ERR quota` | The account is at one of its limits. | stays open |
| `ERR busy` | Try again shortly. | may close |
| `ERR denied` | The first line wasn't `AUTH` with a valid token. | closes |
| `ERR bad` | The request is malformed or out of range. | closes |
| `ERR down` | The disk failed or is full. | closes |

After `ERR down` or no reply, a write may or may not have happened. Look at `EXPORTS` before you repeat an `EXPORT`. If a reply can't be finished, the connection is reset. What you've received is still good, so resume from there.

### Parts
A part is a run of entries, in the order of their keys:

    ADD key size sha256\n   body \n
    EDIT key size sha256\n  body \n
    DELETE key\n

The snapshot's parts have only `ADD`, and give the account at the chosen moment. Apply the supplement's parts after them to get the account at closing time. A key may contain `/` and `..`, so don't use it as a file name unchecked.

A part is over the limit only if it's a single entry that can't fit. That never happens with a limit of 4,194,640 or more.

To verify a part, check each body against the SHA-256 in its header line. Then check that the SHA-256 of all the header lines, with their line endings, is the manifest's `checksum`. test/export.py has a client that does so.

## How sure it is
**Proved,** taking the store's tables on trust:
- Writing or deleting a record, or sweeping away old versions, never changes which version of a record the account's exports see, at their moment or at their closing time. This assumes that the account's count of writes never goes back.
- For each record, the change worked out between two moments turns the earlier version into the later one, and there's none exactly when they're the same.
- The planner counts each entry that it's given in exactly one part, with that entry's size and kind. No part is empty, or planned over the limit unless it has just one entry.

Keeping those versions' bodies, finding all of an account's records for the planner, and turning a plan into bytes are only tested.

**Checked as it runs:**
- A change isn't saved if it would edit a stored body, alter a planned part, or alter which version an export sees.
- Planning only finishes if the parts add up to the account's count of records.
- A download's last piece is only sent if its header lines match the manifest's checksum.

**Tested:**
- Random writes, exports, closings and drops are compared with a model that copies the whole account. That covers identical bytes, resuming, each record in one part, the supplement and the manifest.
- The whole server runs in a simulation with racing clients, crashes, power failures and disk faults. Other tests there cover signing in, and that accounts can't reach each other.
- Scripts run the built server with the largest records, a kill in the middle of a download, and too little memory. slow/full_account.sh exports a million records and 1 GiB with 256 MB of memory. A full 16 GiB account hasn't been tried.
