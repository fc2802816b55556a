# Reviews

## 2027-01-07, of de18bcd

### Bug: the wrong gate is recorded as having stopped a run

**Input.** Save this runbook, start a run of it on any host, and answer neither gate:

    {"title": "Two gates", "steps": [
      {"name": "slow", "host": "web", "action": {"type": "restart", "process": "slow"},
       "is_gated": true, "gate_timeout_ms": 4000},
      {"name": "quick", "host": "web", "action": {"type": "restart", "process": "quick"},
       "is_gated": true, "gate_timeout_ms": 2000}]}

Stop the server at once, and start it again after five seconds.

**The right answer.** The `cause` is the `gate_expired` of `quick`, which is `expired`, and `slow` is `canceled`. The run itself showed `quick`'s `expires_at` two seconds before `slow`'s. NOTES.md's rule 12 says that the run is stopped from a gate's deadline on, and that its expiry is the cause. It also says that a gate whose run is already being undone never expires. README.md says that only the first cause counts, and that a timeout goes on while the server is down.

**What it did.** The `cause` and the record's only `gate_expired` name `slow`. `slow` is `expired`, and `quick` is `canceled`. The run is undone as it should be, but its record can't be changed, and tells a later review that the wrong sign-off was missed.

It needs no outage if the deadlines are close. With timeouts of 1100 and 1000 on a server that stayed up, five runs of five named `slow`. With 1300 and 1000, three of five did.

### For the owner to decide

README.md or NOTES.md allows each of these, but each could hurt someone. I saw them all.

- **An approval can't be withdrawn before a rerun, even by disabling its giver.** Bo approved `flip` early, and `drain` gave up before the run reached it. The admin disabled Bo. Ann's rerun then carried out `flip` on Bo's approval, though that was older than the gate's whole timeout. The admin's abort of the old run got `given_up`, and their refusal of the new gate got `already_approved`. All that's left is to abort the rerun in time. Should an approval lapse with its account, or with age?
- **One run's rollback can undo what another relies on.** Two runs each drained one host, and waited at a gate. Aborting the first undrained the host. The second was then approved, restarted a process on the undrained host, and succeeded, with no warning.
- **A compensation that keeps failing holds up all the earlier ones.** A host that failed every `unset` stayed drained, and the run couldn't be rerun, until the host was mended. Nobody can skip the compensation.
- **An admin can be their own second person, and can't be disabled.** The admin added an account, logged in as it, and approved their own run.

### What else I tried, and found right

All of it was on the built server, with Postgres.

- **Crashes and races.** 400 random runbooks with gates, timeouts, faults and aborts shared one host, on two copies that were killed eight times. Every record kept the spec's rules, and the host had each action and compensation once. For each of 30 runs, ten reruns raced across both copies, and one won. About 9,000 reads of changing runs each had a status that fitted the steps.
- **Callers.** Strangers, a starter who logs in with other capitals, names that are addresses, and an engineer who's disabled while their request is half sent. An `Idempotency-Key` that's repeated, or reused for another run, route or caller, or after a refusal.
- **Input.** Misspelled, repeated and null fields, NULs, odd white space, a line break in a logged reason, the largest ids, bad cursors, and a step that needs itself or needs another twice.
- **Size.** A run of 500 steps was carried out and undone in about 18 s as a chain or side by side, and in 52 s when each step needed 85 others. A small run reached its gate within 0.1 s beside 12 runs of 500 steps, or 20,000 waiting gates.

I didn't try an upgrade from an older build, or an outage of the database.

### What's called proved

I made these slips together in a copy, and `stet prove` still passed. The committed code has none of them, and README.md no longer calls them ruled out.

- `executor.start` saves the new run with another runbook's id, and without its hosts.
- A refusal, an abort and a job each read the clock before they wait for the run's lock, and an attempt ends at a time that was read before the wait for its host. So each can get ahead of a deadline that has passed.
- Setting up a host again undrains it.

No claim says which gate expires when several are overdue, which is where the bug is.
