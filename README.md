# Tenant log shipper
Watches each tenant's spool folder, splits new lines into batches, and posts them to one collector.
Tenants are shipped concurrently. Each batch is held until both its tenant's token bucket and the
fleet's can pay for it, at a token a line.

## Running it
`stet build` writes the program to tmp/main, beside a TLS helper that has to stay with it. Give it a
config, a folder for each tenant, and the address of your collector:

    mkdir -p spool/acme spool/bolt
    seq 300 > spool/acme/app.log
    seq 20 > spool/bolt/app.log
    cat > limits.json <<'END'
    {
      "max_batch_bytes": 65536,
      "fleet": {"lines_per_second": 1000, "burst": 500},
      "tenants": {
        "acme": {"lines_per_second": 100, "burst": 100},
        "bolt": {"lines_per_second": 2000, "burst": 2000}
      }
    }
    END
    tmp/main --config limits.json --spool spool --state state \
      --collector http://localhost:8080/ingest --once

Without `--once` it keeps watching until a signal stops it, and the next run carries on from there.
It exits with 2 if it can't start. With `--once` it exits with 1 if a file couldn't be shipped, or a
batch failed five times.

`burst` is a bucket's capacity. Rates and bursts go from 1 to a billion, and the byte limit up to
1 GiB. Each busy tenant holds a few open files and a batch or two in memory.

## The report
It prints this run's totals when it ends, and every minute or `--report-every`:

    tenant  lines  batches  bytes  waited for tenant  waited for fleet  failed sends  set aside  unfinished
    acme      300        3   1092           3 (3.0s)                 0             0          0           0
    bolt       20        1     51           1 (0.0s)          1 (0.0s)             0          0           0

A "waited" column has the number of sends that were held for that bucket, and their total wait.
"Unfinished" counts lines that still lack their newline. A line that's too large for any batch is
copied to a file in state/TENANT/set-aside, and a message on standard error says where.

## What the collector gets
Each batch is a POST of whole lines, exactly as they are in the file. The `x-tenant` header names
the tenant, and a 2xx status confirms the batch. After a crash or a lost reply, a batch is sent
again with the same `idempotency-key` header. **The collector has to drop those repeats,** or it
will store some lines twice. It can answer one with a 2xx, or with a 409 and `x-already-done: 1`.

## What's proved
- The charging rule takes a batch's cost from both buckets if both can afford it, and otherwise
  changes neither. Making that one step among concurrent tasks is only tested.
- A refill adds exactly what the rate earns, up to the capacity, and never lowers a bucket.
- However many charges are tried, they let through no more lines than each bucket held plus what its
  rate has earned since.
- Each post, including a retry, follows its own successful charge for that tenant and that many
  lines, and nothing else uses the network.
- Splitting the bytes that were read keeps each line whole, exactly once and in order, and leaves
  over only an unfinished last line. Each batch is within the byte limit and its lines are counted
  right. Only a line that's over the limit on its own is marked to be set aside.
- Shipping a batch or a long line moves the place in its file only after delivering it or setting it
  aside has succeeded.

## What's only tested
- Concurrent charges match some one-at-a-time order, and no tenant starves another.
- Reading on from the right place, through appends, rotation, truncation and restarts, and copying
  a long line to its file.
- Each line is stored once and in order, through simulated kills, power cuts, disk faults and
  network faults.
- Reading the collector's answers, watching, the config and the report.

src/main.tests runs the whole program on a simulated machine, and test/ship.py runs the built one.
NOTES.md has the open questions and the finer rules.
