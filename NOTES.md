# Notes

## What must always hold
1. A runbook whose prerequisites form a cycle is never saved, and the error names the cycle's steps.
2. A step never starts before all its prerequisites have completed.
3. A gated step never starts before its approval, and whoever started the run can't give that, even
   by an approval that's carried over from an earlier run.
4. Once a step has given up or the run is stopped, no step starts, and the run never succeeds.
5. After a give-up or a stop, each completed step's compensation runs exactly once, in the reverse
   of the order in which the steps completed, even through a crash.
6. A run only stands still at a gate or at its end, even if the server crashes.
7. Every approval, every stop and every action is on record, with who or where, and when.
8. An admin can find and shut out any engineer, knowing only their name.
9. Only an admin sees the list of accounts, and it never shows a password, a hash of one or a token.
10. A gate never opens after it's refused or its time is up.
11. A run is stopped at most once, and its cause never changes, even when requests race.
12. From a gate's deadline on, the whole run counts as stopped, even before the expiry is recorded.
    An abort and an answer to any gate get `stopped`, no step starts, and the expiry is the cause.
13. A run is rerun at most once, even when requests race.
14. A rerun changes neither the old run's steps nor its record.
15. No rerun starts with the approval of an engineer who's disabled, even when requests race.
16. A gate never expires if another of its run's unapproved gates had an earlier deadline.
17. No delay or wait is ever cut short.

## Other rules
- Every engineer can see and use every host, runbook and run.
- The list of accounts has admins and disabled engineers too, as they stand now, in the order that
  they were added. That order goes by the clock of the server that added each one.
- A second person is any other account. Admins may start runs. They're trusted, since they make the
  accounts and know each first password.
- An admin can't be disabled. When someone who knew an admin's password leaves, the password is
  changed, which ends that account's other sessions.
- There are no quotas. But adding accounts has a rate limit, of about 600 an hour from one address,
  and gets 429 past it.
- A saved runbook can't be edited or deleted. To change one, save another.
- A runbook is shown with its steps in an order that they can run in.
- If a runbook has several cycles, the error names the steps of one, each of which needs the next.
- A runbook has 1 to 500 steps, in at most 256 KiB. A step has 1 to 1,000 attempts, and a host's
  delay is at most an hour.
- A request to start a run has at most 128 KiB, which is room for any runbook's roles. Other than
  that and a runbook, a request has at most 64 KiB.
- The names of steps, roles, hosts, processes and settings have 1 to 64 of a-z, 0-9, `-`, `_` and
  `.`, and start with a letter or a digit.
- The waits between attempts are 1, 2, 5 and 15 seconds, and then a minute each.
- A compensation that fails is retried until it succeeds, and takes effect once. Earlier steps'
  compensations wait for it. Nobody can skip it, or resume a stopped run.
- A run is stopped by an abort, a refused gate or an expired one. Only the first cause counts, be it
  a stop or a give-up.
- An attempt that's under way at a give-up or a stop is allowed to end, and nothing is undone until
  it has. If it succeeds, its step is undone with the rest, even if it's the run's last. If it fails
  and was the step's last, the step gives up. A step that's between attempts isn't tried again.
- A step that gave up isn't compensated, since it changed nothing.
- An action takes effect at the end of its host's delay. A crash costs a step no attempt.
- A run is `awaiting_approval` while any step waits only for its gate, though others may go on.
- A gate may be approved before the run reaches it. Its step still waits for its prerequisites.
- A gate is approved once, and not after a give-up or a stop. It can be refused just when that
  caller could approve it. The errors of both come in the order 404, `own_run`, `not_gated`,
  `already_approved`, and then `stopped` or `given_up`.
- A reason's characters are Unicode code points. Its white space is Unicode's, and the zero-width
  spaces and joiners. A bad reason gets 400, whatever the state of the run.
- A gate with no timeout waits for good. One that was approved in time, or whose run is already
  being undone, never expires.
- Of gates with the same deadline, the one that expires is the first that the run shows.
- A deadline goes by the clock of the server that handles each change. An answer counts when it gets
  its turn at the run, and not when it was sent.
- If a server dies just as it expires a gate, the expiry may be recorded about 20 seconds late. The
  gate is shut from its deadline all the same.
- `timeout_without_gate` names its steps in the order that they were written. A runbook's other
  faults, such as a cycle, are reported first.
- Only a run that's `rolled_back` can be rerun. The rerun has the same runbook and hosts, and every
  step starts afresh. Approvals carry over if the cause is a give-up, and none does after a stop,
  even if a step gave up later.
- The caller's own approvals are left behind in a rerun, since they're its starter. So are those of
  anyone who's disabled when it starts. Those gates wait as in any new run.
- An approval carries over however old it is, and even if the old run never reached its gate. A gate
  that's open in this way never expires, and can't be refused, but the run can be aborted.
- A rerun only takes approvals from the run just before it. One that was left behind doesn't come
  back in a later rerun.
- An `approval_carried` event has the time of the rerun's start. The time of the approval itself is
  in the record of the run that it was given to.
- The old run's starter may approve the gates of a rerun that someone else started.
- A request that's turned down records nothing.
- A run goes on, and keeps the approvals that it has, even if an engineer's account is then disabled.
- Runs may share a host, and don't wait for each other.
- A host may have any number of settings and processes. One that's too large to show, at over about
  100 MB, can still be set up and used.
- A setting's value is any text without a NUL.
- Setting up a host again replaces its delay and its faults, and leaves its state alone.
- Every event but a run's start is logged, a stop with its reason. Only the record has to be
  complete: the log may lose a line, and it cuts a reason off at 1,000 bytes.
- The database refuses to change or delete an event in a run's record, whoever asks.
