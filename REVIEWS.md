# Reviews

## 2027-01-07, at f2c25d1
I ran the built program on ext4, as root, against a collector on the loopback address. Tenants have
high rates and default limits unless a case says otherwise.

### Bugs, worst first
**1. A running shipper never ships a new file that has a removed one's inode, size and time.**
- Input: make `logs.tar` of `1.log` ("job 1 ok") and `2.log` ("job 2 ok"), written in the same second.
  Extract `1.log` into the tenant's folder, and start the shipper without `--once`. When that line has
  gone, run `rm spool/a/1.log; tar xf logs.tar -C spool/a 2.log`. The new file gets the old inode.
- Right: "job 2 ok" is shipped. It's a new file, with another name and other bytes (NOTES.md, rule 4).
- Seen: it hadn't gone 35 s later, and nothing was logged, while `--status --files` said `waiting`. It
  only went after a restart, so it's lost if the file is cleared away first.
- The same happens if `cp -p` overwrites a shipped `app.log` with other lines of the same size and
  time. NOTES.md says that a file is shipped again if the 1,024 bytes before the shipper's place change.

**2. A file that was never shipped can use up `max_files`, so that a new log waits with no end.**
- Input: with `"max_files": 1`, ship `one.log`. Remove it, make `.lock`, which gets its inode, and
  write a line to `two.log`. Run `--once`.
- Right: `two.log` is shipped. The only position is that of a file that's gone, and README.md says
  that those give way, and that removing shipped logs ends the wait.
- Seen: nothing is sent, it logs that `max_files (1) has been reached`, and it exits with 1.
- An empty log does it too, while the shipper is watching: remove `one.log`, at once make an empty
  `error.log`, which gets its inode, and write `two.log` a second later. It was still waiting after
  23 s, and went after a restart. NOTES.md says that a file takes a position only with its first line.

**3. Shipping and removing files that have another hard link takes minutes, if `max_files` is low.**
- Input: 20,000 one-line files, each also linked from a backup folder outside the spool, with
  `"max_files": 10` and `"remove_shipped": {"names": ["*"], "after_seconds": 0}`. Run `--once`.
- Right: about as long as without the links, which is 26 s.
- Seen: 250 s, with all 20,000 batches sent. It grows faster than the count: 8,000 files took 53 s.

### For the owner to decide
I saw each of these. The first six follow from rules in NOTES.md or README.md.
- **Repeated lines can be lost with no message.** A shipped log of 300 `ping` lines was emptied and got
  500 more between two runs. Only 200 of those went, and the exit code was 0.
- **An edit more than 1,024 bytes back isn't noticed.** I rewrote the first line of a shipped file of
  1,204 bytes. `remove_shipped` then removed it as shipped, and the new line never went.
- **A small tenant gets little of a busy fleet.** With a fleet of 100 lines a second, a tenant that
  pays for 50 a second with a burst of 10 sent 20 lines in 25 s, beside a backlog with a burst of 1,000.
- **Refused lines are costly.** With a burst of 10,000, a file of 10,000 lines of which 20 were refused
  took 310 requests, and the tenant and the fleet were charged for 229,154 lines.
- **Copying and truncating needs a service that appends.** Otherwise the log then begins with a run of
  zero bytes, which was set aside as too large, together with the first real line after it.
- **A skipped file whose position gave way is stored twice** if it stops matching. That's the open
  question in NOTES.md.
- **`--status --files` can make a service's open fail.** While it ran in a loop over files that were
  due for removal, 383 of a writer's opens with `O_NONBLOCK` failed in 10 s. Without it, none did.
- **If nobody reads standard error, every tenant stops** once the pipe is full. One tenant's 423 long
  lines were enough. An unread standard output stopped nothing.

### Tried, with no bug found
- Three tenants through a minute of kills and signals, with rotation, removal, half-written, long and
  refused lines, 503s and lost replies. Each of some 33,000 lines was stored or set aside once, and
  the stored ones were in order.
- Lines at the byte limit and one over, a set-aside folder exactly full, 5,000 long lines, a batch of
  1 GiB, README.md's script for sending lines again, and a position that's cut short.
- Collector addresses with a path or a query, redirects, connections dropped before the reply (each
  retry was charged), and 600 tenants against a collector that takes 4 s.
- Patterns with `?`, `[`, `\`, a newline, accents and 40 stars, two tenants with the same file name,
  and ten bad configs.

I didn't try power cuts, a full disk, permissions, TLS, or a disk that keeps no creation times.

## 2027-01-07, at 38103a7
This review looked where the one above didn't, and its setting is the same. The code hasn't changed
since then, and I didn't try those three bugs again.

### Bugs, worst first
Both need a large folder, but one that's well within the default `max_files`. How large depends on the
machine. Each of these files has one line, as from a service that writes a log for each job.

**1. After a restart, nothing is shipped from a large folder whose oldest files keep being removed.**
- Input: ship 20,000 files. Have the service keep just its latest 20,000: 20 times a second, it removes
  the oldest and writes a new one. Stop the shipper with SIGTERM, and start it again.
- Right: each new file goes within seconds, as it did before the restart (NOTES.md, rule 4). Only files
  that were long since shipped are being removed, and the shipper can send some 400 files a second here.
- Seen, on tmpfs: none of the tenant's 1,200 new lines went in 60 s. Nothing was logged, and the shipper
  used nearly two cores. They all went once the service stopped. A `--once` had neither sent a line nor
  ended after 38 s, though at 5 files a second it took 3 s. Another tenant's lines went as usual.
- **Lines are lost if it goes on.** On ext4, at 100 files a second, nothing went for the 260 s until I
  stopped the service. By then some 7,000 files had been removed unshipped, each after 200 s in the
  folder. Nothing was logged, and the reports showed only zeros. 45,000 files at 20 a second stall on
  ext4 too.

**2. Clearing out shipped logs stops a running shipper for minutes, while new logs keep coming.**
- Input: on ext4, start the shipper on 30,000 files, and wait until they've gone. Write 20 new files a
  second. After 10 s, remove the oldest 4,000 all at once, as a cron job would, and keep writing.
- Right: new lines keep going within a second, as they did before the removal. README.md itself
  suggests removing shipped logs from the spool.
- Seen: nothing at all went for 200 s, and nothing was logged. Then it caught up by itself. That's just
  the time that the service takes to write 4,000 files, so a job that regularly clears what has built up
  would keep the tenant stopped for most of the time.
- The same input on tmpfs, which doesn't reuse inodes, paused for 0.6 s. On ext4, removing 1,000 of
  5,000 files paused for 0.4 s.

### For the owner to decide
I saw each of these.
- **Moving the spool and the state together ships everything again.** After `cp -a` of both, as for a
  new disk or a restored backup, a shipped line went again with a new key, and nothing was logged.
  So did a log that was replaced by a longer copy of itself, as `rsync` does. NOTES.md says that a copy
  is a new file, but README.md doesn't warn of either.
- **So does a system that begins to report creation times.** I made `statx` fail for one run, as some
  containers do, and let it work in the next. The same untouched file was stored twice, with no
  message. This isn't written down anywhere.
- **One line that's larger than `max_set_aside_bytes` stops its file** until the limit is raised, since
  clearing the folder can't make room. The message doesn't tell this from a folder that's full.
- **A file with no whole line can wait for `max_files`.** With `"max_files": 1` and one shipped log, an
  `app.pid` of "123" was logged as waiting and `--once` exited with 1, though it has nothing to ship.

### Tried, with no bug found
- TLS: an untrusted certificate, 500,000 lines, 300 tenants, the helper being killed, and Ctrl-C to the
  whole process group while a batch was on its way.
- Fifteen odd replies, such as a 100, a 200 that's cut short or has 40 MB, a 413, three kinds of 409, and
  a Retry-After that's a date or negative. Also a 400 that comes before an 8 MB batch has been read.
- 72 runs with failing writes, syncs or renames, each followed by a clean run, with a long line and
  `remove_shipped`. Each line was stored or set aside once. Also a positions folder that can't be
  written for a while.
- A tenant's folder that's made late, moved away or made again, a spool that's replaced while it's
  watched, and a signal just after 20,000 files have gone missing.
- 200 tenants with leased files, 600 tenants with a soft limit of 1,024 open files, and the shipper's
  own output in its spool.
- Names that aren't UTF-8 or have 255 bytes, through skipping and removal. Pipes, links and folders
  with the shipper's hidden names, a tenant that's listed twice, and extreme `--report-every` values.

I didn't try power cuts, a disk that's really full, or running as another user. As the issue asked, I
didn't check what README.md calls proved.
