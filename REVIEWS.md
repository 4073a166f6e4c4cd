# Reviews

## 2027-01-07, of 4fc0a73
**No bug found.** All of this was tried against the built server:
- **Requests:** the edges of prefixes, limits, offsets and numbers, odd bytes, CRLF, miscounted and oversize bodies, half-closed connections, wrong tokens, and 700 strangers that never sign in.
- **A separate model:** about 680,000 random steps on four accounts with similar names, with 870 kills and restarts. Parts, resumed parts, the manifests' counts and checksums, and the errors all agreed.
- **Races:** writers, `EXPORT`, `CLOSE` and `DROP` against three `LEAVE`s and three `ERASE`s at once. The parts always gave exactly the confirmed writes. Twelve neighbors' sweeps didn't starve a thirteenth account's.
- **Size, with 256 MB:** a million records with 256-byte keys, exported, all deleted and then closed. No plan or download took over 5 s. Also 99 transfers of 4 MiB records at once.
- **Slow downloads:** six or seven minutes each, at 4 to 140 KB/s.
- **Stored data:** each file cut short, emptied, altered or removed, a second server on the same folder, and data from two earlier builds that were killed just after an `EXPORT` and a `CLOSE`. No wrong bytes were served.
- **A full disk,** imitated by failing the server's writes at a cap on its folder. `ERASE`, `DROP` and `DELETE` worked, and a neighbor could then write again in 5 s.

Not tried: a really full disk, a 16 GiB account, and waiting the day for an erased account's bytes to go.

### For the owner to decide
These look deliberate, or the documents name them, but they could hurt a user.
1. **Should exporting folder by folder be this slow in a large account?** With a million records in 1,000 folders and no edits, `EXPORT 1000000 f000/`, `FETCH` and `DROP` for 300 folders in turn took 126 s. The first eight took 0.1 s in all, and the requests that succeeded took 2.4 s. The rest was `ERR busy`, until the dropped exports had been swept. NOTES.md allows that wait.
2. **Should the server lose confirmed changes if its journal's end is lost?** After a kill, I cut the last 1,500 bytes from `state.0`. It started, with five confirmed records missing and an erased account able to sign in again. The log only said that it removed 90 bytes. A crash alone didn't do this, and after a clean stop the same cut is refused at startup.
3. **Should an account be erasable without any download?** `EXPORT`, `LEAVE`, `MANIFEST`, `GOT` with the manifest's checksum and `ERASE` all gave `OK`, with no `FETCH`. The ticket on leaving allows it, but a client that sends receipts too early loses everything.
4. **Is a reset acceptable when a neighbor uses up the memory?** With 256 MB, while ann had 99 unread downloads of 4 MiB records, bob's 4 MiB `PUT` had its connection reset in 0.1 s. With 1 GB, as README.md advises, it worked, even with two such accounts.
5. **Should a very slow download be cut off?** One that read a steady 1 KB/s, with the system's usual buffer, was reset after 127 s. With a 16 KB buffer it wasn't.
