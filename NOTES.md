# Notes

## What must always hold
These hold even when requests race or a server crashes.

1. A runbook whose prerequisites form a cycle is never saved, and the error names the cycle's steps.
2. A step never starts before all its prerequisites have completed.
3. A gated step never starts before its approval, and whoever started the run can't give that, even
   by an approval that's carried over from an earlier run.
4. Once a step has given up or the run is stopped, no step starts, no gate opens, no other stop
   counts, and the run never succeeds. Its cause never changes.
5. From the earliest deadline of a run's unapproved gates, a run that was going on counts as stopped
   by that gate, even before the expiry is recorded. No other gate expires.
6. After a give-up or a stop, each completed step's compensation runs exactly once, in the reverse
   of the order in which the steps completed.
7. A run only stands still at a gate or at its end.
8. No delay or wait is ever cut short.
9. Every approval, every stop and every action is on record, with who or where, and when. The
   database refuses to change or delete an event, whoever asks.
10. A run is rerun at most once, and that changes neither its steps nor its record.
11. No rerun starts with the approval of an engineer who's disabled.
12. An admin can find and shut out any engineer, knowing only their name.
13. Only an admin sees the list of accounts, and it never shows a password, a hash of one or a token.

## Other rules
These are the ones that neither SPEC.md nor README.md gives.

### Accounts
- Every engineer can see and use every host, runbook and run.
- Adding accounts has a rate limit, of about 600 an hour from one address, and gets 429 past it.
- Disabling or enabling an unknown id gets 404. Disabling someone again gets 204, and one enabling
  undoes it all. A disabled engineer's login gets 403.

### Requests and lists
- A runbook has at most 256 KiB. A request to start a run has at most 128 KiB, which is room for any
  runbook's roles. Any other request has at most 64 KiB.
- The names of steps, roles, hosts, processes and settings have 1 to 64 of a-z, 0-9, `-`, `_` and
  `.`, and start with a letter or a digit.
- Hosts are listed by name, and runbooks and runs newest first. The order of accounts goes by the
  clock of the server that added each one.
- A page has up to 100 items, or 1,000 events, and `?limit=` asks for fewer. A `limit` outside that
  range gets 400, as does a `status` that no run can have.
- A request that's turned down records nothing.

### Runbooks
- A runbook has a title of 1 to 200 Unicode code points, and 1 to 500 steps. A step has 1 to 1,000
  attempts, and a setting's value is any text without a NUL.
- A saved runbook can't be edited. It's shown with its steps in an order that they can run in.
- Only a runbook's first fault is reported, in the order `repeated_name`, `unknown_step`, `cycle`
  and `timeout_without_gate`. The first two give one name. The third names the steps of one cycle,
  each of which needs the next. The last names all its steps, in the order that they were written.

### Hosts
- A host's delay is at most an hour. An action takes effect at the end of it, and the faults that
  the host has by then decide whether it fails.
- Several faults for one action add up, and are used in order. One that's used up is still shown,
  with `times` 0.
- Setting up a host again replaces its delay and its faults, and leaves its state alone.
- A host may have any number of settings and processes. One that's too large to show, at over about
  100 MB, can still be set up and used.

### Runs
- Only the first fault of a request to start a run is reported, in the order `unknown_runbook`,
  `missing_role`, `unknown_role` and `unknown_host`.
- The waits between attempts are 1, 2, 5 and 15 seconds, and then a minute each. A compensation has
  no limit on its attempts, and nobody can skip it. A crash costs a step no attempt.
- If an attempt that was under way at a give-up or a stop succeeds, its step is undone with the
  rest, even if it's the run's last. If it fails and was the step's last, the step gives up.
- A run is `awaiting_approval` while any step waits only for its gate, though others may go on.

### Gates and stops
- A gate is approved once. That may be before the run reaches it, and its step still waits for its
  prerequisites.
- The errors of approving and refusing come in the order 404, `own_run`, `not_gated`,
  `already_approved`, and then `stopped` or `given_up`.
- Approving, refusing and aborting ignore an `Idempotency-Key`, so a repeat of one gets 409.
- A reason's characters are Unicode code points. Its white space is Unicode's, and the zero-width
  spaces and joiners. A bad reason gets 400, whatever the state of the run.
- A gate with no timeout waits for good. One that was approved in time, or whose run is already
  being undone, never expires. Of gates with the same deadline, the first that the run shows expires.
- A deadline goes by the clock of the server that handles each change. An answer or an abort counts
  when it gets its turn at the run, and not when it was sent.

### Reruns
- An approval carries over however old it is, and even if the old run never reached its gate. That
  gate then counts as approved, so it never expires and can't be refused.
- An `approval_carried` event has the time of the rerun's start. The time of the approval itself is
  in the record of the run that it was given to.
- The old run's starter may approve the gates of a rerun that someone else started.

### The log
- Every event but a run's start is logged, on one line, with its level, its kind, its run and its
  other fields, as in `info: approved run=1 step="a" engineer="Bo Ünal"`.
- Text is quoted, with a line break as `\x0a` and a quote as `\x22`. A reason is cut off at 1,000
  bytes.
