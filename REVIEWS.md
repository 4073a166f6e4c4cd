# Reviews

## 2027-01-07, of 4fc0a73
**No bug found.** All of this was tried against the built server:
- **Requests:** the edges of prefixes, limits, offsets and numbers, odd bytes, CRLF, miscounted and oversize bodies, half-closed connections, wrong tokens, and 700 strangers that never sign in.
- **A separate model:** about 680,000 random steps on four accounts with similar names, with 870 kills and restarts. Parts, resumed parts, the manifests' counts and checksums, and the errors all agreed.
- **Races:** writers, `EXPORT`, `CLOSE` and `DROP` against three `LEAVE`s and three `ERASE`s at once. The parts always gave exactly the confirmed writes. Twelve neighbors' sweeps didn't starve a thirteenth account's.
- **Size, with 256 MB:** a million records with 256-byte keys, exported, all deleted and then closed. No plan or download took over 5 s. Also 99 transfers of 4 MiB records at once.
- **Slow downloads:** six or seven minutes each, at 4 to 140 KB/s.
- **Stored data:** each file cut short, emptied, altered or removed, a second server on the same folder, and data from two earlier builds that were killed just after an `EXPORT` and a `CLOSE`. No wrong bytes were served.
- **A full disk,** imitated by failing the server's writes at a cap on its folder. `ERASE`, `DROP` and `DELETE` worked, and a neighbor could then write again in 5 s.

Not tried: a really full disk, a 16 GiB account, and waiting the day for an erased account's bytes to go.

### For the owner to decide
These look deliberate, or the documents name them, but they could hurt a user.
1. **Should exporting folder by folder be this slow in a large account?** With a million records in 1,000 folders and no edits, `EXPORT 1000000 f000/`, `FETCH` and `DROP` for 300 folders in turn took 126 s. The first eight took 0.1 s in all, and the requests that succeeded took 2.4 s. The rest was `ERR busy`, until the dropped exports had been swept. NOTES.md allows that wait.
2. **Should the server lose confirmed changes if its journal's end is lost?** After a kill, I cut the last 1,500 bytes from `state.0`. It started, with five confirmed records missing and an erased account able to sign in again. The log only said that it removed 90 bytes. A crash alone didn't do this, and after a clean stop the same cut is refused at startup.
3. **Should an account be erasable without any download?** `EXPORT`, `LEAVE`, `MANIFEST`, `GOT` with the manifest's checksum and `ERASE` all gave `OK`, with no `FETCH`. The ticket on leaving allows it, but a client that sends receipts too early loses everything.
4. **Is a reset acceptable when a neighbor uses up the memory?** With 256 MB, while ann had 99 unread downloads of 4 MiB records, bob's 4 MiB `PUT` had its connection reset in 0.1 s. With 1 GB, as README.md advises, it worked, even with two such accounts.
5. **Should a very slow download be cut off?** One that read a steady 1 KB/s, with the system's usual buffer, was reset after 127 s. With a 16 KB buffer it wasn't.

## 2027-01-07, of fedbd90
**No bug found.** The code is the same as above, so this looked where that review didn't. All of it was tried against the built server:
- **The largest account, with 256 MB:** a million records with 256-byte keys and 16 GiB of bodies, and both quotas at their edges. Every part was verified while the records were being overwritten, which took the folder to 33 GB. Also a 17.5 GB part resumed at 2^32 and at its end, 95 `CLOSE`s at once, and an `ERASE`, with a kill in its sweep, that left 39 MB. Memory peaked at 151 MB.
- **The most bookkeeping:** eight exports of a million parts each, a million receipts and then `ERASE`, 16 versions of each of 6,000 records dropped at once, and 2,000 accounts with eight exports each.
- **Erased bytes,** with the server's clock moved on by hand. They were out of the files in 1 to 8 hours, with hourly restarts, after a clock that was a year fast, and for a small account in a 3 GB folder. They stayed only when no run of the server lasted over 6 s.
- **Faults during writes and downloads:** failing reads, writes, syncs and opens, a 40 s sync, a 70 s pause, 15 SIGTERMs, and the folder renamed or its files replaced while in use. Nothing confirmed was lost, and no wrong bytes were served. Writes came back by themselves, except that replaced files gave `ERR down` until a restart.
- **The rest:** the timeouts in NOTES.md in real time, odd `TOKENS`, a folder reached through a link, parts saved as records, bodies and offsets at the edges of the stored chunks, 475 uploads of 4 MiB at once, and connections freed after resets.

Not tried: a really full disk, a really slow one, and a real power failure.

### For the owner to decide
The documents name these or leave them to the operator, but they could hurt a user.
1. **Should README.md advise more than 1 GB?** It says that's enough for customers not to hold each other up, but downloads still get reset. With 1 GB, ann read a part of 4 MiB records on 95 connections, at up to 650 KB/s each. Bob's download of such a part was then reset 3 times out of 3 at a steady 20 KB/s, and 4 out of 4 if he paused for 5 s. If he closed his sending side after `FETCH`, it was 20 out of 33. None was reset with 2 GB, or when ann had one connection. NOTES.md allows a cut while memory is short, and a download can be resumed.
2. **Should README.md say how many open files the server needs?** It had 761 open for one full account, and 1,537 once that had been overwritten during an export. With a hard `ulimit -n` of 1,024, ann's edits during her download took the folder to 20 GB. Then her `PUT`s began to get `ERR down`, and so did bob's of one byte, after 10 s. The log said to raise the limit, and with a hard limit of 20,000 all was well.
3. **Is it acceptable that a sweep takes longer than README.md says, and slows the neighbors' writes?** It says about a minute for a million records. Erasing the 33 GB account took about ten minutes, during which bob's writes waited up to 0.9 s. With eight million parts it took four. On an imitation of a slow disk, at 10 ms for each uncached read, a `DROP` of just 6,000 old versions took 69 s to sweep, and bob's writes waited up to 7 s.
