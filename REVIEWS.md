# Reviews

## 2027-01-07, of de18bcd

### Bug: the wrong gate is recorded as having stopped a run

**Input.** Save this runbook, start a run of it on any host, and answer neither gate:

    {"title": "Two gates", "steps": [
      {"name": "slow", "host": "web", "action": {"type": "restart", "process": "slow"},
       "is_gated": true, "gate_timeout_ms": 4000},
      {"name": "quick", "host": "web", "action": {"type": "restart", "process": "quick"},
       "is_gated": true, "gate_timeout_ms": 2000}]}

Stop the server at once, and start it again after five seconds.

**The right answer.** The `cause` is the `gate_expired` of `quick`, which is `expired`, and `slow` is `canceled`. The run itself showed `quick`'s `expires_at` two seconds before `slow`'s. NOTES.md's rule 12 says that the run is stopped from a gate's deadline on, and that its expiry is the cause. It also says that a gate whose run is already being undone never expires. README.md says that only the first cause counts, and that a timeout goes on while the server is down.

**What it did.** The `cause` and the record's only `gate_expired` name `slow`. `slow` is `expired`, and `quick` is `canceled`. The run is undone as it should be, but its record can't be changed, and tells a later review that the wrong sign-off was missed.

It needs no outage if the deadlines are close. With timeouts of 1100 and 1000 on a server that stayed up, five runs of five named `slow`. With 1300 and 1000, three of five did.

### For the owner to decide

README.md or NOTES.md allows each of these, but each could hurt someone. I saw them all.

- **An approval can't be withdrawn before a rerun, even by disabling its giver.** Bo approved `flip` early, and `drain` gave up before the run reached it. The admin disabled Bo. Ann's rerun then carried out `flip` on Bo's approval, though that was older than the gate's whole timeout. The admin's abort of the old run got `given_up`, and their refusal of the new gate got `already_approved`. All that's left is to abort the rerun in time. Should an approval lapse with its account, or with age?
- **One run's rollback can undo what another relies on.** Two runs each drained one host, and waited at a gate. Aborting the first undrained the host. The second was then approved, restarted a process on the undrained host, and succeeded, with no warning.
- **A compensation that keeps failing holds up all the earlier ones.** A host that failed every `unset` stayed drained, and the run couldn't be rerun, until the host was mended. Nobody can skip the compensation.
- **An admin can be their own second person, and can't be disabled.** The admin added an account, logged in as it, and approved their own run.

### What else I tried, and found right

All of it was on the built server, with Postgres.

- **Crashes and races.** 400 random runbooks with gates, timeouts, faults and aborts shared one host, on two copies that were killed eight times. Every record kept the spec's rules, and the host had each action and compensation once. For each of 30 runs, ten reruns raced across both copies, and one won. About 9,000 reads of changing runs each had a status that fitted the steps.
- **Callers.** Strangers, a starter who logs in with other capitals, names that are addresses, and an engineer who's disabled while their request is half sent. An `Idempotency-Key` that's repeated, or reused for another run, route or caller, or after a refusal.
- **Input.** Misspelled, repeated and null fields, NULs, odd white space, a line break in a logged reason, the largest ids, bad cursors, and a step that needs itself or needs another twice.
- **Size.** A run of 500 steps was carried out and undone in about 18 s as a chain or side by side, and in 52 s when each step needed 85 others. A small run reached its gate within 0.1 s beside 12 runs of 500 steps, or 20,000 waiting gates.

I didn't try an upgrade from an older build, or an outage of the database.

### What's called proved

I made these slips together in a copy, and `stet prove` still passed. The committed code has none of them, and README.md no longer calls them ruled out.

- `executor.start` saves the new run with another runbook's id, and without its hosts.
- A refusal, an abort and a job each read the clock before they wait for the run's lock, and an attempt ends at a time that was read before the wait for its host. So each can get ahead of a deadline that has passed.
- Setting up a host again undrains it.

No claim says which gate expires when several are overdue, which is where the bug is.

## 2027-01-07, of d7a2a2d

This looks where the review above didn't. The code is the same, so that review's bug is still open.

### Bug: an action on a host with a delay of 10 ms takes half a second

**Input.** Set up a host with `{"delay_ms": 10, "faults": [{"action": "check_health"}]}`. Run each of these on it, on a server that's otherwise idle:

1. A chain of 499 restarts, each with a compensation, and then a `check_health` with `max_attempts` 1.
2. The same with 10 restarts, and two more steps. `flip` is gated and needs the check. `side` is gated, needs nothing, and has `gate_timeout_ms` 3000. Ann starts the run, and Bo approves `flip` at once. When it's rolled back, Ann reruns it.

**The right answer.** README.md says that `delay_ms` is how long each action takes, and NOTES.md that an action takes effect at the end of that delay. Neither allows for more.

1. It's rolled back in about 23 s: the 13 s that it takes with no delay, and 999 delays of 10 ms.
2. The check gives up within a fraction of a second. That's the `cause`, so Bo's approval carries over. With no delay, five runs of five did so.

**What it did.**

1. It took **498 s**.
2. In five runs of five, the gate expired first. So the `cause` was `gate_expired`, and the rerun had lost Bo's approval.

In a chain of 12 steps, each action took about 500 ms with a delay of 10, 100 or 300, about 1,000 ms with 600, and about 1,500 ms with 1,000. So a rehearsal's times mislead, and can change how it ends. The waits between attempts run over too: those of 1 s and 2 s took up to 1.5 s and 2.5 s.

### For the owner to decide

README.md or NOTES.md allows each of these, or says nothing of it. I saw them all.

- **Nothing ends an attempt that's on a long delay.** A host was given a delay of an hour, and a run began on it. Setting the host up again with no delay, and aborting the run, both got 204. But the attempt's end was still an hour off. Until then nothing is undone, and a rerun gets `not_rolled_back`. Should mending a host reach an attempt that's under way?
- **Nothing enforces the warning about upgrading from a build that couldn't stop runs.** This build started beside a copy of ce6d869 that was still serving. Ten aborts each got 204. Three of those runs went on and `succeeded`, and four were still `rolling_back` after 40 s, while the old copy kept failing their jobs.
- **Disabling an engineer can't be undone.** No route enables them again, and adding their name again gets 409 `taken`. After a slip, they need a new name, which the records don't link to the old.
- **Two engineers' names can look the same.** An admin could add "аnn", with a Cyrillic "а", beside "ann". A record has only the name, so a reader can't tell who approved.
- **`/healthz` says `ok` while the database is down,** and `GET /runs` gets 503.

### What else I tried, and found right

All of it was on the built server, with Postgres. For the upgrades, outages, frozen copies and 3,000 runs, I checked each run's record against the spec's rules, and that its host had each action and compensation once.

- **Upgrades.** From 813ba21, ce6d869 and d9db2a2, with runs in every status, and two new copies starting at once. The runs ended, those that were rolled back were rerun, and tokens, keys and odd settings survived. d9db2a2 went on serving as README.md says. An upgrade that was killed while it built an index finished at the next start.
- **The database.** 755 runs on two copies, with approvals, stops and reruns, through outages of 3 s and 70 s, 25 s of silence, and lost replies to commits. No approval or stop that was acknowledged was lost, and no key started two runs. 40 runs also ended properly after a restore from a dump that was taken midway, and a restart of Postgres. It refuses to update, delete or truncate the record.
- **Two copies.** One was frozen three times while busy, and then shut down. The other finished the runs, though a request waited up to 11 s. Logging out or disabling on one counts on the other at once.
- **Size.** 3,000 runs on one host, with as many log lines as events to log. 60 runs of 500 steps at once, each step needing up to 88 others, in 132 MB. Beside either, starting or aborting a run took at most 0.1 s. A record of a million events was read in 6 s.
- **Input.** Settings and titles that look like escapes or SQL, saving a runbook again as it's shown, bad faults, pages of hosts named like numbers, and an `ADMIN_NAME` that's an engineer's. README.md's commands work as they're written.

I didn't try servers whose clocks differ, or a connection pooler. As the issue asked, I didn't go through what README.md calls proved.
