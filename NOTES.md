# Notes

## Rules that must always hold
1. A batch is charged to its tenant and to the fleet together, or to neither.
2. No batch is sent until it's paid for, so neither a tenant nor the fleet outruns its allowance.
3. A refill never takes a bucket above its capacity, or below its earlier level.
4. Every line of a spool file is stored or set aside, exactly once and in order. That holds through a
   kill or a power cut, even while a refused line is sought or a file is being removed. Getting a
   skipped name never strands a begun log, or has a line stored twice.
5. No batch is over the byte limit, and a line that's over it on its own is set aside and reported.
6. No line that the collector would accept alone is set aside for its neighbor's refusal.
7. Tenants are kept apart. What's kept for one never grows past its limits. Its backlog, its broken
   spool or its reaching those limits never stops another's lines, and its patterns never affect
   another's files.
8. Only a shipped file in that tenant's own folder is ever removed, even if rotation gives its name to
   another file at that moment. A file whose name matches `skip_names` is never changed or removed.
9. `--status` changes nothing, and never calls a file shipped that isn't.
10. Files that others make and remove never stop a tenant's other lines, however large its folder.
    The shipper's own removals go first when they're due, and new lines wait for them.
11. A file only waits for `max_files` when that many begun files are there.

## Other rules
These are the ones that neither SPEC.md nor README.md gives.

Allowances:
- A rate is a token bucket's, so any T seconds may carry `burst + T × lines_per_second` lines. For a
  limit on every single second, choose a fleet rate and burst that add up to it.
- A batch may be exactly as large as the byte limit. A line's newline counts, since it's sent.
- A batch has no more lines than the smaller of its two buckets holds.
- Setting a line aside costs no tokens.
- Batches whose tenants can afford them take turns at the fleet's bucket, in the order they came. So
  a busy fleet is shared by burst, and not by the rate that was paid for.
- The config is read once, at the start. An unknown field is refused.
- A tenant's name has only letters, digits, dots, - and _, and doesn't begin with a dot.

Spool files:
- Every regular file directly in a listed tenant's folder is shipped, unless its name begins with a
  dot or it's skipped. Links, subfolders and unlisted tenants are ignored, and a tenant's
  folder can't be a link. The spool itself can be one, and the shipper has to be allowed to read it.
- A tenant sends one batch at a time. Its files go in the order they were last changed, then by name,
  except that `log.1` or `log-20270107` goes before `log`.
- Each look at a folder ships what its files held when they were listed. Later lines wait for the next
  look, so a new log doesn't overtake a rotated one, and a growing file doesn't hold up the others.
- A file that's renamed before its turn is sought in another listing, and keeps its turn. Those listings
  get at most a fifth of a look's time, so while other files keep going, a log that was renamed a
  moment before its turn can be overtaken. One that was written to as well waits for the next look.
- If a file had left its name by its turn, the folder is looked at again at once, up to three times in
  all. So `--once` can leave a file that moves in each of the three, or that came during the run. It's
  also looked at again at once if a removal has made room for a file that waits.
- A file that can't be shipped doesn't hold back its tenant's later ones, so if a rotated log is
  unreadable or waits for room, its successor's lines go first. They can also go first if a listing
  misses it during its rename before any of it was shipped, and `log.1` goes before `log.2` if their
  times are equal.
- A last line waits for its newline, even with `--once`.
- A renamed file is followed, and a copy is a new file. The lines that copying and truncating leaves out
  are lost with no message.
- A file is shipped from its beginning again if it's seen truncated, or if the 1,024 bytes before the
  shipper's place change. So one that's emptied and gets those same bytes back between two looks
  passes for unchanged.
- A file is missing from the first look that lists its folder without it. One that's only hidden or
  skipped, or whose whole folder is away, isn't missing. The 24 hours go by the system's clock, and
  start again if it comes back.
- On a disk that keeps no creation times, a file that comes back is known only by its inode and the
  1,024 bytes before the shipper's place. So if a new file gets the inode of one whose position is
  still kept, and has those same bytes, its lines up to that place aren't shipped.
- The shipper never writes to a spool file. Lines that others remove before they're read are lost.
- A folder is looked at every 10 s even if no change is noticed.
- Each look lists the whole folder, and a run's first look also checks each file against its position
  before newer ones go. So new lines wait longer in a larger folder, most of all after a restart.

Skipped files:
- A look goes by the names in its listing. So a file that gets a skipped name during its turn is still
  shipped up to the size that was listed.
- A file that's shipped from its beginning again is begun anew, under the name that it has then.
- A file whose name matches, and whose position is damaged, is skipped. If it's the file that can't be
  read, and the position with its inode was begun under a name that doesn't match, it's reported.
- Each of a file's names is judged by itself. So a file that also has a name that doesn't match is
  shipped under that one, and `remove_shipped` may remove that one.

Removal:
- A file is first renamed to `.shipper-removing-NAME`, and is checked again there, where rotation
  can't reach it. If it no longer qualifies, it's put back. Such names are the shipper's own.
- If its name has been taken meanwhile, it's put back as `NAME.kept-1`, or with the next free number.
  If that would change whether its name matches `skip_names`, it's `kept-1.NAME`. If that would too,
  it stays hidden until its own name is free, which counts as a failed removal.
- A removed file that has another name keeps its position, so that it isn't shipped again: as that
  name's if it's in the folder, or else as a missing file's.
- What a kill leaves under a hidden name is removed or put back at the next look, even if the tenant
  no longer has `remove_shipped`. It goes by its own name, or the first 237 bytes of that. If that now
  matches `skip_names`, it's put back, with no message even if that fails.
- A kill just after a removal can leave the position behind, which is then a missing file's. It
  never passes for a new file's, even on a disk that keeps no creation times.

`--status`:
- It may count as waiting a batch that has just been confirmed, or a file whose removal is under way.
- The part of an unfinished line that has been set aside isn't waiting, but its file is `unfinished`.
- `--files` has the tenants in the config's order. A character that isn't safe to print is shown as �.
- A file with two names counts as two files, but its lines and bytes are only added up once.
- A file that's hidden for its removal is shown by its own name.
- A folder whose names change meanwhile is listed again, up to three times in all. A file that's being
  renamed during the last of those is left out.
- If a tenant's positions can't be listed, all of its spool files are left out.
- `--collector` and `--report-every` are allowed with it, and aren't used.

What's kept:
- A file is begun, and takes a position, when its first batch is cut or its first line is given room to
  be set aside. That's before the batch is paid for, since a later run can't tell whether it went.
- An empty file never waits for a position. A begun file that's emptied or rewritten keeps its own,
  except on a disk that keeps no creation times, where it can't be told from a new file.
- A begun file that's hidden keeps its room. A hidden or skipped file is opened, when it changes, if
  there's a position with its inode. If it can't be opened, that position is taken to be its own.
- Files that wait for a position get one in their usual order. The files that are there are those of
  the look's listing, so room that's freed during a look may only be used by the next.
- Missing files' positions only give way if that makes room, so not while the other files
  already hold `max_files`.
- A line that's already too long for the tenant's room takes none of it. One that outgrows the room
  while it's being written keeps the part that was copied, and waits.
- The set-aside folder is counted afresh at each look that needs it, with any files that others put
  there. A look that's repeated at once keeps the count.
- A wait for either limit names the first file that it holds up, and is only logged again if it ends
  and comes back.

Failures:
- A batch is posted with no credentials. One that needs more than its 10 s never gets through, and
  holds up its tenant until the byte limit is lowered.
- A batch that fails with anything but a 400 or a 422 is never skipped. It holds up its own tenant,
  and is tried again after up to 30 s, or as long as the collector's Retry-After says, up to a day.
- A 400 or a 422 is always taken to be about the lines. So a collector that gives one to every request
  has each tenant's lines set aside, up to its `max_set_aside_bytes`.
- After a refusal, half of the lines that are still in doubt go as soon as they're paid for and any
  Retry-After is over. A lone line is tried again like any failed batch, with the same key.
- A lone line's three refusals have to come in one run, with no other failure between them. They
  count toward the five failures of a `--once`. After the third it isn't sent again, even if it has to
  wait for room.
- If the limits are lowered below the size of an unconfirmed batch, it's cut again and gets new keys,
  so its lines may be stored twice. A warning is logged each time.
- A missing tenant folder, an unreadable file or a damaged position is logged once, and tried again
  at each look. To ship such a file from its beginning, remove the position that the message names.
- If setting a line aside would use the 16 MiB that's kept free, its file waits there, and the disk is
  reported as full.
- If a set-aside file is removed before its line has ended, the line is copied again from its start.
- A signal lets the batches that are on their way finish, for up to 10 s. The positions are then
  saved and the report is printed, unless that's still not done 15 s after the signal.
- Only one shipper can use a state folder, and neither it nor the spool may be inside the other.
