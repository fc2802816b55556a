# Notes

## Open questions about the spec
- **What if a compensation fails?** The spec says that it runs exactly once, and also that it's
  retried. A failed attempt changes nothing on a simulated host, so it's tried until it succeeds,
  and takes effect once. Earlier steps' compensations wait for it, however long that takes. Nobody
  can skip it or cancel a run.
- **What happens to other steps that are under way at a give-up?** An attempt that has begun is
  allowed to end, and nothing is undone until it has. If it succeeds, its step is undone with the
  rest. A step that's between attempts isn't tried again.
- **May a gate be approved before the run reaches it?** It may. The step still waits for its
  prerequisites.
- **Who counts as a second person?** Any other account. Only an admin adds accounts, so an engineer
  can't make a second one to approve their own run, but an admin can. An admin can also sign in as
  an engineer who hasn't yet replaced the password that they were given, and the record then names
  that engineer. The alternative is that admins start no runs.
- **How is someone shut out?** An admin disables them by an id that only the replies to adding them
  and to their own logins show, so one whose id was lost can't be. Nor can an admin. The
  alternatives are a list of engineers, and a role above the admins'.
- **Does the log have to be complete, or only the record?** Only the record is. A line is written
  after its event is saved, so a crash or a lost reply from the database can lose it. The
  alternative is a job for each line, which would lose none but could repeat one.
- **How much may one engineer use?** There's no quota, and nothing is ever deleted. Each change to
  a run also saves its whole runbook again, so a run of the largest takes about 200 MB of disk, or
  1 GB if all its steps keep failing, until Postgres vacuums. The alternatives are quotas, and
  keeping a run's progress apart from its runbook.

## What must always hold
1. A runbook whose prerequisites form a cycle is never saved, and the error names the cycle's steps.
2. A step never starts before all its prerequisites have completed.
3. A gated step never starts before its approval, and whoever started the run can't give that.
4. Once a step has given up, no step starts.
5. After a give-up, each completed step's compensation runs exactly once, in the reverse of the
   order in which the steps completed.
6. A run only stops at a gate or at its end, even if the server crashes.
7. Every approval and every action is on record, with who or where, and when.

## Other rules
- Every engineer can see and use every host, runbook and run.
- A saved runbook can't be edited or deleted. To change one, save another.
- A runbook is shown with its steps in an order that they can run in.
- If a runbook has several cycles, the error names the steps of one, each of which needs the next.
- A runbook has 1 to 500 steps, in at most 256 KiB. A step has 1 to 1,000 attempts, and a host's
  delay is at most an hour.
- A request to start a run has at most 128 KiB, which is room for any runbook's roles. Other than
  that and a runbook, a request has at most 64 KiB.
- The names of steps, roles, hosts, processes and settings have 1 to 64 of a-z, 0-9, `-`, `_` and
  `.`, and start with a letter or a digit.
- The waits between attempts are 1, 2, 5 and 15 seconds, and then a minute each.
- A step that gave up isn't compensated, since it changed nothing.
- An action takes effect at the end of its host's delay. A crash costs a step no attempt.
- A run is `awaiting_approval` while any step waits only for its gate, though others may go on.
- A gate is approved once, and not after a give-up. It can't be refused, and it never times out.
- An approval stands, and a run goes on, even if the engineer's account is then disabled.
- Runs may share a host, and don't wait for each other.
- A host may have any number of settings and processes. One that's too large to show, at over about
  100 MB, can still be set up and used.
- A setting's value is any text without a NUL.
- Setting up a host again replaces its delay and its faults, and leaves its state alone.
- Every event but a run's start has a line in the log.
- The database refuses to change or delete an event in a run's record, whoever asks.
