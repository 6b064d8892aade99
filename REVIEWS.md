# Reviews

## 2027-01-07, at f2c25d1
I ran the built program on ext4, as root, against a collector on the loopback address. Tenants have
high rates and default limits unless a case says otherwise.

### Bugs, worst first
**1. A running shipper never ships a new file that has a removed one's inode, size and time.**
- Input: make `logs.tar` of `1.log` ("job 1 ok") and `2.log` ("job 2 ok"), written in the same second.
  Extract `1.log` into the tenant's folder, and start the shipper without `--once`. When that line has
  gone, run `rm spool/a/1.log; tar xf logs.tar -C spool/a 2.log`. The new file gets the old inode.
- Right: "job 2 ok" is shipped. It's a new file, with another name and other bytes (NOTES.md, rule 4).
- Seen: it hadn't gone 35 s later, and nothing was logged, while `--status --files` said `waiting`. It
  only went after a restart, so it's lost if the file is cleared away first.
- The same happens if `cp -p` overwrites a shipped `app.log` with other lines of the same size and
  time. NOTES.md says that a file is shipped again if the 1,024 bytes before the shipper's place change.

**2. A file that was never shipped can use up `max_files`, so that a new log waits with no end.**
- Input: with `"max_files": 1`, ship `one.log`. Remove it, make `.lock`, which gets its inode, and
  write a line to `two.log`. Run `--once`.
- Right: `two.log` is shipped. The only position is that of a file that's gone, and README.md says
  that those give way, and that removing shipped logs ends the wait.
- Seen: nothing is sent, it logs that `max_files (1) has been reached`, and it exits with 1.
- An empty log does it too, while the shipper is watching: remove `one.log`, at once make an empty
  `error.log`, which gets its inode, and write `two.log` a second later. It was still waiting after
  23 s, and went after a restart. NOTES.md says that a file takes a position only with its first line.

**3. Shipping and removing files that have another hard link takes minutes, if `max_files` is low.**
- Input: 20,000 one-line files, each also linked from a backup folder outside the spool, with
  `"max_files": 10` and `"remove_shipped": {"names": ["*"], "after_seconds": 0}`. Run `--once`.
- Right: about as long as without the links, which is 26 s.
- Seen: 250 s, with all 20,000 batches sent. It grows faster than the count: 8,000 files took 53 s.

### For the owner to decide
I saw each of these. The first six follow from rules in NOTES.md or README.md.
- **Repeated lines can be lost with no message.** A shipped log of 300 `ping` lines was emptied and got
  500 more between two runs. Only 200 of those went, and the exit code was 0.
- **An edit more than 1,024 bytes back isn't noticed.** I rewrote the first line of a shipped file of
  1,204 bytes. `remove_shipped` then removed it as shipped, and the new line never went.
- **A small tenant gets little of a busy fleet.** With a fleet of 100 lines a second, a tenant that
  pays for 50 a second with a burst of 10 sent 20 lines in 25 s, beside a backlog with a burst of 1,000.
- **Refused lines are costly.** With a burst of 10,000, a file of 10,000 lines of which 20 were refused
  took 310 requests, and the tenant and the fleet were charged for 229,154 lines.
- **Copying and truncating needs a service that appends.** Otherwise the log then begins with a run of
  zero bytes, which was set aside as too large, together with the first real line after it.
- **A skipped file whose position gave way is stored twice** if it stops matching. That's the open
  question in NOTES.md.
- **`--status --files` can make a service's open fail.** While it ran in a loop over files that were
  due for removal, 383 of a writer's opens with `O_NONBLOCK` failed in 10 s. Without it, none did.
- **If nobody reads standard error, every tenant stops** once the pipe is full. One tenant's 423 long
  lines were enough. An unread standard output stopped nothing.

### Tried, with no bug found
- Three tenants through a minute of kills and signals, with rotation, removal, half-written, long and
  refused lines, 503s and lost replies. Each of some 33,000 lines was stored or set aside once, and
  the stored ones were in order.
- Lines at the byte limit and one over, a set-aside folder exactly full, 5,000 long lines, a batch of
  1 GiB, README.md's script for sending lines again, and a position that's cut short.
- Collector addresses with a path or a query, redirects, connections dropped before the reply (each
  retry was charged), and 600 tenants against a collector that takes 4 s.
- Patterns with `?`, `[`, `\`, a newline, accents and 40 stars, two tenants with the same file name,
  and ten bad configs.

I didn't try power cuts, a full disk, permissions, TLS, or a disk that keeps no creation times.
