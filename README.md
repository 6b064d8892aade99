# Tenant log shipper
This program is for a hosting team that sends many tenants' logs to one central collector. Each
tenant's services write their logs in that tenant's own folder of a *spool*. The shipper watches those
folders, splits the new lines into batches, and posts the batches to the collector.

Each tenant has paid for so many lines a second, and the collector only takes so many from the whole
*fleet* of tenants. Each of those allowances is a token bucket, and a line costs one token. A batch is
held until both its tenant's bucket and the fleet's can pay for it, and is then charged to both. A line
that can never be sent is *set aside* in a file and reported.

It's proved that nothing is sent until both buckets have paid for it, and that splitting keeps every
line once and in order. What happens through a crash is only tested. The full lists are in
[What's proved](#whats-proved) and [What's only tested](#whats-only-tested).

## Trying it
You need Stet and Python 3. From the project's folder, build the program, and make a config and two
tenants' logs:

```sh
stet build
mkdir -p tmp/demo/spool/acme tmp/demo/spool/bolt
cd tmp/demo
seq 300 > spool/acme/app.log
seq 20 > spool/bolt/app.log
cat > limits.json <<'END'
{
  "max_batch_bytes": 65536,
  "fleet": {"lines_per_second": 1000, "burst": 500},
  "tenants": {
    "acme": {"lines_per_second": 100, "burst": 100},
    "bolt": {"lines_per_second": 2000, "burst": 2000}
  }
}
END
../main --config limits.json --spool spool --state state --status
```

The last command shows what's waiting to be shipped:

```text
tenant  files  shipped  lines waiting  bytes waiting  catch-up  set aside
acme        1        0            300           1092        3s          0
bolt        1        0             20             51        1s          0
```

Now start the small collector that comes with the project, and ship the logs to it:

```sh
python3 ../../example/collector.py 8080 > collected.log &
sleep 1
../main --config limits.json --spool spool --state state \
  --collector http://127.0.0.1:8080/ingest --once
kill $!
```

That takes three seconds, because the buckets start empty and acme has 100 lines a second. All 320
lines are then in collected.log, and the shipper prints a report like this:

```text
tenant  lines  batches  bytes  waited for tenant  waited for fleet  failed sends  set aside  unfinished
acme      300        3   1092           3 (3.0s)                 0             0          0           0
bolt       20        1     51           1 (0.0s)          1 (0.0s)             0          0           0
```

## Running it
`stet build` writes the program to tmp/main, beside a TLS helper that has to stay with it.

With `--once`, it ships what's there and exits. Without that, it keeps watching until a signal stops it.
Either way, it saves a *position* for each file in the state folder, so the next run carries on from
there. It exits with 2 if it can't start. With `--once` it exits with 1 if a file couldn't be shipped or
is waiting for room, a batch failed five times, or a removal failed.

In the config, `burst` is a bucket's capacity. Rates and bursts go from 1 to a billion, and
`max_batch_bytes` goes up to 1 GiB. Each busy tenant holds a few open files, and about three times that
byte limit in memory. Keep the limit low enough for a batch to be sent and answered in 10 s.

The shipper works in *looks*. In each one, it lists a tenant's folder and gives each file that has
changed a turn. It knows that a file has changed by its name, inode, size and times, including the
status change time that `tar` and `cp -p` can't put back. On a disk that doesn't keep that time, a file
that's replaced with all the rest unchanged waits for a restart.

## What the collector gets
Each batch is a POST of whole lines, exactly as they are in the file. The `x-tenant` header names the
tenant, and a 2xx status confirms the batch. After a crash or a lost reply, a batch is sent again with
the same `idempotency-key` header. **The collector has to drop those repeats,** or it will store some
lines twice. It can answer one with a 2xx, or with a 409 and `x-already-done: 1`.

**A 400 or a 422 has to mean that the collector has stored none of that batch,** now or earlier. Its
lines are sent again in smaller batches with new keys, until a refused line is alone. That line is set
aside if it's refused three times running, and full batches follow. One bad line in a batch of 1,000
takes at most 15 requests to find. Each is charged, each refusal is a failed send, and each smaller
batch has its own five tries under `--once`.

## The report
The shipper prints this run's totals when it ends, and every minute or `--report-every`.

A "waited" column has the number of sends that were held for that bucket, and their total wait.
A wait is counted when it ends, or when a signal ends it. "Unfinished" counts lines that still lack
their newline, in the files that have been read to their end. A line that's too large for any batch,
or that the collector refuses, is copied to a file in state/TENANT/set-aside, and a message on
standard error says why and where.

## Seeing the backlog
`--status` prints how far behind each tenant is. It needs no collector and changes nothing. It goes by
the saved positions, so it works beside a running shipper.

A file is *shipped* when all of it is stored or set aside, and it has no unfinished line. Any other
bytes are *waiting*, including an unconfirmed batch, and all of a file that would be shipped from its
beginning again. "Catch-up" is the waiting lines divided by the lower of the tenant's rate and the
fleet's, so it takes longer if others are sharing the fleet. "Set aside" counts the files that are now
in state/TENANT/set-aside.

With `--files`, each spool file has a row instead. Its state is the first of these that applies:

| State | Meaning |
|-|-|
| `skipped` | `skip_names` leaves it out, so it has nothing waiting and is in no count |
| `removable` | it's shipped, and `remove_shipped` would remove it now |
| `shipped` | nothing in it is left to ship |
| `unfinished` | only a line that lacks its newline is left |
| `waiting` | it has whole lines to ship |

A folder, file or position that can't be read is named on standard error and left out of the counts,
and the exit code is then 1.

## Removing shipped logs
Nothing of a tenant's is removed unless its entry has this field, with both parts:

    "remove_shipped": {"names": ["*.log.*"], "after_seconds": 3600}

A file is then removed when it's shipped, its present name matches one of the patterns, and it was
last modified at least that many seconds ago, from 0 to a billion. A pattern matches a whole name, and
case matters. `*` stands for any run of characters, even none, and every other character for itself.

**Lines that are written to a removed file are lost, so patterns should match only logs that are
finished with.** A file that's open for writing is kept if the system can tell. Only Linux can, on a
local disk, and only if the shipper runs as root or as the file's owner. To try a rule first, run
`--status --files` with it.

A file goes right after its last line does, or else at the start of the first look at which it
qualifies. Each removal is logged, and frees the file's position at once. The shipper has to be allowed
to write to the tenant's folder. A removal that fails is logged once and tried again at each look, and
holds up no shipping. Set-aside files are never removed.

Removals that are due go first, and the tenant's new lines wait for them. That matters when thousands
fall due at once, as when the rule is first added: new lines were measured to wait 7 s behind 4,000.

## Skipping files by name
Rotation may leave files beside a log that shouldn't be shipped. List them in the tenant's entry, with
one or more patterns like those of `remove_shipped`. For rotation that compresses:

    "skip_names": ["*.gz", "*.tmp"]

For rotation that copies and truncates, whether or not it then compresses:

    "skip_names": ["*.log.*", "*.log-*"]

A skipped file isn't shipped, changed or removed, and has no part in the report, the log or the exit
code. To try your patterns, run `--status --files` with them.

A file is *begun* once any of it has been sent or set aside. **A begun file is only skipped if the name
that it was begun under matches too,** as when you add a pattern to stop a live log. So a log that
rotation renames to a skipped name is still finished. It's counted and shown like any other, but isn't
removed while its name matches. These files go by their present name alone:
- One that was never begun, even if it has a removed log's inode.
- One that would be shipped from its beginning again, as when a copy is written over it.
- One that was begun by a version that saved no names, until more of it goes. Its name at that moment
  then counts as the one that it was begun under.

**A file that stops matching is shipped,** from where it had got to, or from its beginning if none of
it has gone. So cover every name that a copy will have. `*.log.1` is only enough if that copy never
becomes `app.log.2`.

**Lines that are only in a skipped file are never shipped.** That includes a log that's renamed to a
skipped name before it's begun. So if rotation renames the log, it's safest not to skip its new name.
Leave time to finish it before it's compressed, as logrotate's `delaycompress` does. Copying and
truncating leaves out whatever was still waiting at that moment.

## Sending set-aside lines again
The shipper never does this by itself. First mend the cause: put the collector right, or raise
`max_batch_bytes` and restart. Then put the lines in the tenant's folder as a new log:

    for file in state/acme/set-aside/*.line; do
      # A file with no newline is a line that's still being copied.
      [ "$(wc -l < "$file")" -eq 1 ] || continue
      name=resend-$(basename "$file")
      cp -p "$file" "spool/acme/.$name" && mv "spool/acme/.$name" "spool/acme/$name" &&
        sync "spool/acme/$name" spool/acme && rm "$file"
    done

Do that while the shipper is stopped by a signal or has finished a `--once`, and not straight after a
crash, when it may be about to set the same line aside again. The lines arrive out of their order, and
any that still can't be sent are set aside again.

## Sizing the state's disk
A tenant's entry may have two more fields, which limit what's kept for it in the state folder:

| Field | Range | Default | What it limits |
|-|-|-|-|
| `max_set_aside_bytes` | 4,096 to a trillion | 1 GiB | the files in its set-aside folder, each rounded up to a multiple of 4,096 |
| `max_files` | 1 to a billion | 100,000 | how many of its files have a saved position, as each begun file does |

A line that doesn't fit waits, and so does the rest of its file. A file beyond `max_files` waits
untouched. Either wait is logged once, the tenant's other files carry on, and it ends when there's
room: clear state/TENANT/set-aside, remove shipped logs from the spool, or raise the limit and
restart. State that's already over a limit is kept, and gets nothing added.

A missing file's position is kept for 24 hours, so that it isn't shipped again if it comes back.
Those positions count toward `max_files`, but give way, longest missing first, to files that are there.
A begun file that's skipped keeps its position for as long as it's there, so a new file may wait for
it. A file that was never begun takes no room, whether it's hidden, empty or skipped.

Each position takes one block. On a disk with blocks of 4,096 bytes, allow this for each tenant:

    1.05 × (max_set_aside_bytes + 4,096 × max_files) + 64 KiB

The margin is for the folders themselves and a save that's under way. With the defaults it comes to
1.5 GiB a tenant, and up to 363,000 inodes: one for each position, and one for each 4,096 bytes set
aside. Then add the 16 MiB that setting lines aside always leaves free, and any state that's over a
limit or belongs to a tenant that's no longer listed. On a smaller disk, tenants can still crowd each
other out.

## Known limits
- Everything is shipped again, with no message, if the spool and the state are copied to another disk,
  or if the system begins to report files' creation times. So is a log that's replaced by a longer copy
  of itself, as `rsync` does.
- An earlier version of the shipper can't read this one's positions.
- A line that's larger than `max_set_aside_bytes` stops its file until that limit is raised.
- At `max_files`, a file with no whole line is reported as waiting too.
- Removing files that have other hard links is slow when `max_files` is low.
- `--status --files` can, rarely, make a service's non-blocking open of a removable file fail.

## What's proved
Everything in this section is proved, for one run of the shipper. The proofs say nothing of crashes,
let any file call or request fail, and take Stet's standard library as given.

**Allowances**
- The buckets are made once, empty, from the parsed config, and each tenant's id leads to its own.
- A charge stores its tenant's bucket and the fleet's both charged if both can afford the batch, and
  otherwise both unchanged. No other code stores a bucket.
- A refill adds exactly what the rate earns, up to the capacity, and never lowers a bucket.
- Charges that are made one after another let through no more than each bucket held and has since
  earned.
- Each request, including a retry, follows its own single charge for that tenant and that many lines.
  Nothing else uses the network.

**Lines**
- Splitting keeps each line whole, exactly once and in order. It stops at an unfinished last line, or
  after 1,000 batches and long lines, and the next read goes on from there. Only a line that's over
  the limit on its own counts as too large. Every batch is whole lines, within its tenant's limits,
  and counted right.
- What's posted or set aside is the bytes that a read found at the shipper's place in the file.
- That place only moves forward past those bytes once the collector has confirmed them, or they've
  been written and synced as set aside. A set-aside line is counted and logged before that.
- A file's turn takes nothing beyond its listed size, except to repeat an unconfirmed batch.
- If a file doesn't change during a read, and isn't skipped, no whole line within that size is
  overlooked. The place then only goes back if the 1,024 bytes before it don't match their recorded
  hash.

**The collector**
- A delivery posts just its batch, with its tenant's name and its key. It only succeeds after a 2xx,
  or a 409 that says that the collector has the batch.
- It only tries again after a failure, and after a wait that's given the delay found in that failure.
- It only ends as refused after a 400 or a 422, and for a lone line after three running. A line that
  isn't too large is only set aside if it has the hash that was recorded for such a lone line.

**Room in the state folder,** by the shipper's own counts
- Nothing is written to a set-aside file until room has been taken for all that it will hold, in whole
  blocks. That's given if and only if the count stays within `max_set_aside_bytes`.
- Nothing of a file is sent or set aside until room has been taken for its position. That's only given
  if the count stays within `max_files`. Only positions that are marked as missing give way, and no
  more than have to.
- A position only expires if its file wasn't listed, and was marked as missing over 24 hours before.

**Removal and `--status`**
- A removal only deletes the hidden name that a file is first moved to, once the file there has passed
  a check: its saved progress covers all of it with no line unfinished, the rule covers it, the system
  doesn't say that it's open for writing, and its size and time are still the same.
- Saved progress only counts if the file's creation time, and the 1,024 bytes before the shipper's
  place, match what was saved. So a file that was edited further back can still be removed as shipped.
- A removal only gives up a position once the folder is synced, and if it found no other name for the
  file.
- `--status` only reads files, and doesn't use the network. `--files` calls a counted file shipped or
  removable if and only if the progress that it found covers all of it, with no line unfinished.
- A catch-up time is the first whole second by which both rates have earned that many lines.

**Skipped files**
- Each tenant gets the patterns of its own entry in the parsed config.
- No file is moved for removal, or shown as removable, if its listed name matches them. One that was
  already moved isn't deleted if its former name matches. After a kill, only 237 bytes of that are
  known.
- A file whose name matches is only sent, set aside or counted by `--status` if its position was begun
  under a name that doesn't. Once such a file is being read, its name never stops that.
- `--status` only finds a file skipped if its name matches.

## What's only tested
Nothing in this section is proved. That includes that lines do get through at all, that a waiting batch
gets its turn, and that files do get removed.

- **Crashes and faults.** Each line is stored once and in order through simulated kills, power cuts,
  disk faults and network faults, even during a removal or the search for a refused line. A repeated
  batch has the same key, and a new one has a new key. A refused line is never both stored and set
  aside.
- **Allowances.** Concurrent charges match some one-at-a-time order. The config is parsed right, and
  each tenant's task is handed its own folder, its own limits and the buckets that were made.
- **Tenants.** None is held up by another's backlog, failing batch, broken folder, leased file, huge
  line or full quota, unless the state's disk is too small, a disk stops answering, or nobody reads
  standard error. A small batch can still wait behind a large one at a busy fleet's bucket.
- **Lines.** The place and its hash are kept, saved and loaded right through appends, truncation,
  restarts and rotation, and a rewritten file begins again. A long line's parts end up together in one
  file.
- **Turns.** The right files get turns, and a rotated log goes before its successor, apart from the
  cases in NOTES.md. A look ends and ships the logs that stay, however other files come and go. A
  running shipper leaves nothing that a restarted one would find.
- **The collector.** Its confirmations are accepted, and Retry-After is read and waited for. A refused
  line is found, and is remembered through a restart.
- **Room.** The counts match what's on the disk, and a file only waits when `max_files` begun files
  are there. The right positions are marked as missing, give way first, or are dropped as another
  file's.
- **Removal.** The check uses the right folder, rule and position, and the rule's patterns and age are
  matched right. Nothing else changes the spool.
- **Skipped files.** The patterns are matched right, and the name that a file was begun under is saved
  and forgotten right. A begun log that gets a skipped name still has its turn and is counted. A
  skipped file has no part in the counts, the report, the log or the exit code.
- **The rest.** The tests also cover watching, signals, the messages, the report, and the counts and
  tables of `--status`.

Two things are checked as the shipper runs. The config's names and ranges are checked as it's read. And
the shipper would panic if a bug made it charge more lines than a bucket holds, or let the HTTP client
make retries of its own.

`stet prove` checks the proofs, and `stet test --scripts` runs the tests. Those in src/scenes run the
whole program on a simulated machine, and those in test/ run the built one. slow/large_folders.py times
it on folders of up to 45,000 files, and has to be run by hand. NOTES.md has the rules that must always
hold, and the finer ones that this page leaves out.
