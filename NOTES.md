# Notes

## Open questions about the spec
- **What if a compensation fails?** The spec says that it runs exactly once, and also that it's
  retried. A failed attempt changes nothing on a simulated host, so it's tried until it succeeds,
  and takes effect once. Earlier steps' compensations wait for it, however long that takes.
- **What happens to other steps that are under way at a give-up?** An attempt that has begun is
  allowed to end, and nothing is undone until it has. If it succeeds, its step is undone with the
  rest. A step that's between attempts isn't tried again.
- **May a gate be approved before the run reaches it?** It may. The step still waits for its
  prerequisites.
- **Who counts as a second person?** Any other account. Only an admin adds accounts, so an engineer
  can't make a second one to approve their own run, but an admin could.

## What must always hold
1. A runbook whose prerequisites form a cycle is never saved, and the error names the cycle's steps.
2. A step never starts before all its prerequisites have completed.
3. A gated step never starts before its approval, and whoever started the run can't give that.
4. Once a step has given up, no step starts.
5. After a give-up, each completed step's compensation runs exactly once, in the reverse of the
   order in which the steps completed.
6. A run only stops at a gate or at its end, even if the server crashes.
7. Every approval and every action is on record, with who or where, and when.
