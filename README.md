# Incident Runbook Executor

An HTTP service on Postgres that carries out incident runbooks against simulated hosts. It runs each step once its prerequisites have completed, retries those that fail, and waits at gates for a second person. If a step gives up or the run is stopped, it undoes the completed steps, last first. All of it is recorded.

## Running it

`stet build` writes the server to tmp/main. Give it a database on Postgres 14 or later, and a first admin:

    export DATABASE_URL=postgres://localhost/runbooks
    ADMIN_NAME=root ADMIN_PASSWORD='choose a long phrase' tmp/main

It listens on 127.0.0.1:8080, unless you set `HOST` and `PORT`. `HOSTS` lists the names that it answers to. Any number of copies can share the database.

To upgrade from a build that couldn't stop runs, shut down all of its copies first. One that's still serving would go on with a stopped run, and ignore a gate's timeout. It won't start again on the upgraded database.

Any later build may go on serving beside this one during an upgrade, though it won't start again either. Until it's shut down, it may still carry a disabled engineer's approval over, or blame the wrong gate. It answers 500 when it's asked to disable someone, so ask this build. One that can't rerun runs carries out reruns like any other runs. But it shows no `rerun_of`, and answers 500 for a page of a record that has a carried approval.

## A rehearsal

This needs curl and jq. Ann starts a run on a host whose health checks fail, and the admin approves its gate.

    api() { token=$1 path=$2; shift 2; curl -s "127.0.0.1:8080$path" -H "Authorization: Bearer $token" "$@"; }
    login() { curl -s 127.0.0.1:8080/login --json "$1" | jq -r .token; }

    root=$(login '{"name": "root", "password": "choose a long phrase"}')
    api $root /engineers --json '{"name": "ann", "password": "another long phrase"}'
    ann=$(login '{"name": "ann", "password": "another long phrase"}')

    api $ann /hosts/web-1 -X PUT --json '{"faults": [{"action": "check_health"}]}'
    api $ann /runbooks --json '{"title": "Safe mode", "steps": [
      {"name": "drain", "host": "web", "action": {"type": "drain"}, "compensation": {"type": "undrain"}},
      {"name": "flip", "host": "web", "needs": ["drain"], "is_gated": true,
       "action": {"type": "set", "setting": "mode", "value": "safe"},
       "compensation": {"type": "unset", "setting": "mode"}},
      {"name": "check", "host": "web", "needs": ["flip"], "action": {"type": "check_health"}}]}'
    api $ann /runs --json '{"runbook_id": 1, "hosts": {"web": "web-1"}}'
    api $root /runs/1/steps/flip/approve -X POST

    sleep 6
    api $ann /runs/1/events | jq -r '.items[] | [.at, .kind, .step, .engineer] | @tsv'

The check gives up after three attempts, and then `flip` and `drain` are undone, in that order.

## Stopping a run

There are three ways to stop a run:

- **Abort it.** Any engineer may, including its starter.
- **Refuse a gate.** Whoever could approve a gate may refuse it, even before the run reaches it.
- **Let a gate expire.** Give its step a `gate_timeout_ms`. That counts from when the step's last prerequisite completed, or from the run's start if it has none, and goes on while the server is down. While the step waits, the run shows its `expires_at`. If the time of several gates is up, the one with the earliest deadline expires.

This goes on from the rehearsal:

    api $ann /runs --json '{"runbook_id": 1, "hosts": {"web": "web-1"}}'
    sleep 1
    api $root /runs/2/steps/flip/refuse --json '{"reason": "Peak traffic"}'
    api $ann /runs/2 | jq .cause

A stop works as a give-up does. No step starts or is tried again, an attempt that's under way may end, and then the completed steps are undone, last first. The step whose gate stopped the run is `refused` or `expired`, and others that won't go on are `canceled`. A stopped run can't be resumed.

Only the first cause counts. After it, an abort, an approval or a refusal gets 409 `stopped` or `given_up`, and from a gate's deadline on it gets `stopped`. Aborting a run that has succeeded gets 409 `succeeded`. A run that's `rolling_back` or `rolled_back` has a `cause`, which is the event in its record that began the rollback: `aborted`, `gate_refused`, `gate_expired` or the first `gave_up`.

## Running a run again

Any engineer may rerun a run that's `rolled_back`. That starts a new run of the same runbook on the same hosts, with the caller as its starter, and with the old run's id as its `rerun_of`. Every step starts afresh, and the old run stays as it was. This goes on from the rehearsal:

    api $ann /hosts/web-1 -X PUT --json '{}'
    api $ann /runs/1/rerun -X POST
    sleep 1
    api $ann /runs/3 | jq '{status, rerun_of, approved_by: .steps[1].approved_by}'

- **After a give-up, approvals carry over,** so those gates don't wait again. Straight after `run_started`, the new record has an `approval_carried` event for each, with its `step` and `engineer`.
- **The caller's own approvals don't,** since nobody approves a run that they started. To keep them all, have someone who gave none of them ask for the rerun.
- **Nor do those of an engineer who's disabled** when the rerun starts. An approval that's left behind doesn't come back in a later rerun.
- **After a stop, none does.** A gate without a carried approval waits as in any new run, and its timeout counts afresh.

A run is rerun once, and after that gets 409 `already_rerun`. One that isn't `rolled_back` gets 409 `not_rolled_back`. If the rerun is rolled back too, rerun that, and the approvals that were carried to it count like its own.

## How exact the times are

A host's delay, a wait between attempts and a gate's timeout are never cut short, going by the clock of the server that ends them. On a server with nothing else to do, each runs over by at most 50 ms, and usually by less than 10. A server that's only waiting asks the database for work twice a second, and is otherwise idle.

They may run over by more in these cases:

- **The server is busy.** A run makes one change at a time, and each takes a few milliseconds, or about 15 in the largest runbook. So attempts that end together queue up. With 50 steps side by side, we've seen a delay run over by 100 ms, and with 500 by half a second.
- **The server or the database was down.** A time that passed during an outage is met once that's over, and one that comes in the second after it may be half a second late. Work that the database failed is tried again within 30 seconds. If a server dies in the middle of a change, that change is about 20 seconds late.
- **The database's clock is behind the server's** by more than half a second.

## Shutting someone out

Disabling an engineer takes their account's id, which an admin finds in the list of accounts. This goes on from the rehearsal, in bash, and reads every page of the list.

    accounts() {
      after=
      while page=$(api $root "/engineers?after=$after"); do
        jq -r '.items[] | [.id, .name, .disabled] | join("\t")' <<< "$page"
        after=$(jq -r '.next // empty' <<< "$page")
        [ -n "$after" ] || break
      done
    }

    accounts | grep -iF 'ann'

That prints the id, the name and `disabled` of each account whose name has "ann" in it, such as:

    m0668a13e0df416fd818211fb0691e9a4	ann	false

Disable the right one by its id:

    api $root /engineers/m0668a13e0df416fd818211fb0691e9a4/disable -X POST

Ann's tokens stop working at once, and she can't log in. She stays in the list, with `disabled` true. Her runs go on, and a run that has her approval keeps it, so abort any that shouldn't. No rerun gets her approvals while she's disabled.

To undo that, enable her by the same id:

    api $root /engineers/m0668a13e0df416fd818211fb0691e9a4/enable -X POST

She can then log in with her old password, though her old tokens stay dead. Her approvals carry over again, but not one that a rerun has already left behind.

## Limits

- **A second person is any other account.** Admins may start runs, and they're trusted, since they make the accounts and know each first password. So nothing stops an admin from approving their own run as someone else.
- **An admin can't be disabled.** When someone who knew an admin's password leaves, change it with `POST /password`, which ends that account's other sessions. Changing `ADMIN_PASSWORD` doesn't change the password of an account that exists.
- **Two names may look alike,** such as "ann" and "аnn" with a Cyrillic "а", and a record has only the name. So the admin who adds one has to check it.
- **Runs that share a host don't wait for each other,** so one's rollback can undo what another relies on.
- **An attempt keeps the delay that it began with,** even if its host is set up again, and a rollback waits for it.
- **A compensation that keeps failing holds up the earlier ones,** until its host is mended.
- **Only the record is complete.** The log may lose a line, in a crash or when a reply from the database is lost. So review a run from `GET /runs/:id/events`.
- **There are no quotas,** and no host, runbook or run is ever deleted, so watch the database's disk. One run of the largest runbook takes about 200 MB until Postgres vacuums, or 1 GB if all its steps keep failing.

## The API

All routes but `/login` and `/healthz` need a bearer token. A list has `items`, and a `next` to pass as `?after=` if there are more.

| Route | What it does |
|-|-|
| `GET /healthz` | Gets 200 while the database answers a query within three seconds, and otherwise 503. It shows the database's loss or return within five seconds |
| `POST /login` | Takes `name` and `password`, and returns a `token` |
| `POST /logout` | Ends the session |
| `POST /password` | Takes `old_password` and `password`, and returns a new `token` |
| `POST /engineers` | For an admin. Takes `name` and `password`, and returns the account's `id` |
| `GET /engineers` | For an admin. Lists every account's `id`, `name`, `role` (1 for an admin, or else 0) and `disabled`, oldest first |
| `POST /engineers/:id/disable` | For an admin. Shuts an engineer out |
| `POST /engineers/:id/enable` | For an admin. Lets a disabled engineer log in again. It gets 204 even if the account isn't disabled |
| `PUT /hosts/:name` | Adds a host if it's new, and sets its `delay_ms` and `faults` |
| `GET /hosts`, `GET /hosts/:name` | Lists the hosts, or shows one's `state` and `behavior` |
| `POST /runbooks` | Saves a `title` and `steps`, and returns an `id` |
| `GET /runbooks`, `GET /runbooks/:id` | Lists the runbooks, or shows one |
| `POST /runs` | Starts a `runbook_id` on `hosts`, which maps each role to a host. A retry with the same `Idempotency-Key` header starts no second run |
| `POST /runs/:id/steps/:step/approve` | Approves a gate. Whoever started the run gets 403 |
| `POST /runs/:id/steps/:step/refuse` | Takes a `reason`, and stops the run. Its errors are those of approving |
| `POST /runs/:id/abort` | Takes a `reason`, and stops the run |
| `POST /runs/:id/rerun` | Starts a rolled-back run afresh, and returns the new run's `id`. It takes an `Idempotency-Key` as `POST /runs` does |
| `GET /runs`, `GET /runs/:id` | Lists the runs, with an optional `?status=`, or shows one, with its steps and any `cause` or `rerun_of` |
| `GET /runs/:id/events` | The record of a run, in order |

- **A step** has a `name`, a `host` and an `action`. The `host` is a role, such as `web`, which each run gives to one host. It may also have `needs`, a `compensation`, `is_gated` and `max_attempts`, which is 3 by default. A gated one may have a `gate_timeout_ms`, from 1 to 604,800,000 (a week). On any other step, that gets 422 `timeout_without_gate`.
- **A `reason`** has 1 to 500 characters, isn't all white space and has no NUL. It's kept as written.
- **An action's `type`** is `drain`, `undrain`, `restart` (with a `process`), `set` (with a `setting` and a `value`), `unset` (with a `setting`) or `check_health`.
- **A fault** such as `{"action": "restart", "times": 2}` fails the host's next two restarts. With no `times`, it fails them all. `delay_ms` is how long each action takes.
- **A run's `status`** is `running`, `awaiting_approval`, `succeeded`, `rolling_back` or `rolled_back`.
- **A runbook or a run that can't work** gets 422, with the `names` of the steps, roles or hosts at fault, as in `{"error": "…", "code": "cycle", "names": ["a", "b"]}`.

## What's proved, and what's tested

A run moves on by *tasks*: beginning an attempt, ending one, or expiring a gate. A task is *due* when the rules call for it, and a saved job carries it out at its time. A gate is *overdue* if its deadline has come without an approval.

These are proved of the rules in src/engine.stet, for every runbook and every order of events:

- A step never starts before its prerequisites have completed, or before its gate is approved.
- Whoever started a run never approves or refuses its gates, even by a carried approval.
- Until a step gives up, the run is stopped or a gate is overdue, anyone but its starter can approve or refuse a gate that hasn't been approved. Until then, anyone can abort the run, unless it has succeeded.
- A step gives up just when its last attempt fails. After that, or after a stop, no step starts or is tried again, no gate opens and no other stop counts.
- A gate's deadline is its timeout after the run reached it, and never moves. A gate only expires if it's overdue and the run isn't being undone. One that waits with a timeout always has a task to expire it. If several are overdue, the one with the earliest deadline expires, or in a tie the first in the run's order.
- Only a step that completed is compensated, and only after a give-up or a stop. Its compensation doesn't start until those of all the steps that completed later have succeeded.
- An action or a compensation that has succeeded is never tried again, and a run isn't `rolled_back` until every compensation that's owed has succeeded.
- Until a give-up or a stop, every step that's ready is due to start. A run that's `running` or `rolling_back` always has a task that's due.
- Beginning an attempt, ending one or approving a gate leaves every other step's attempts and approval as they were, and a stop leaves every step's. A task that's been done is never due again.
- A run is `rolling_back` or `rolled_back` just when it was stopped or a step has given up, and then it never succeeds. Otherwise it's `awaiting_approval` just when a step waits for nothing but its gate. One that has ended has no task that's due and no gate that can be approved.
- A rerun can be made of any run that's `rolled_back`, and of no other. It has the same plan, no attempts and fresh timeouts. After a stop, it has none of the old run's approvals. After a give-up, it has them all but those that the new starter gave and those of the engineers who were found to be disabled.

These are proved of checking a runbook, in src/plans.stet:

- A runbook with a cycle gets no plan. One is only refused for a cycle, a repeated name, an unknown prerequisite or a timeout without a gate that it really has, and the check always ends with an answer.
- The names given for a cycle are steps that each need the next, with the last needing the first, and none is given twice.
- A runbook with a timeout on a step that has no gate gets no plan. The names given for that are those of just such steps, and all of them.
- A plan has just the steps that were written, each after those that it needs.

That the route saves the plan, and puts those names in its reply, is only tested.

These are proved of the code that saves a run, in src/executor.stet and the modules around it:

- A run is started with the plan that was looked up for the request's runbook, and only once the request's hosts have passed their check. The check itself is only tested, and so is that the run is saved with those hosts and that runbook's id.
- A rerun is made from the old run's state, runbook and hosts, while that run is locked, and only if a search under that lock found no other rerun. The search itself is only tested.
- A rerun starts with no approval from an engineer who was found to be disabled, by a look that comes after the wait for the old run's lock. Finding them is only tested, and so is that nobody is disabled between that look and the rerun's commit.
- A new run's record begins with its start, and then has an event for each approval that it starts with, in the order of its steps.
- A run is only changed from the row that the same transaction has locked.
- A change that starts a run, or makes a task due, adds that task's job. A job only finishes once its task has been done, isn't due, or has been given a new job.
- A job that was given a time does nothing until the server's clock has reached it. That it was given the right time is only tested.
- No gate is approved or refused, no run is aborted and no step starts if a gate of that run is overdue. No attempt ends between a deadline and its expiry. These go by a time that the change read from the server's clock. Only for an approval is it proved that the clock is read after the wait for a lock, so that the wait counts against the deadline.
- A host is only asked to act at the end of an attempt, and at most once in that transaction. It's the host and the action that the step names, and the outcome that's saved is the host's.
- Each start, approval, stop, beginning or end of an attempt, give-up and ending is recorded by the change that makes it, with any engineer, reason or host, and a time read from the clock during that change. The engineer's name is the one that was looked up for the caller.
- An attempt's outcome is decided once, from the faults in the host's row that the same transaction has locked.
- An attempt that succeeds applies its action to its host once. A failed one applies nothing, and nothing but an attempt applies an action.
- Only a request to show a host calls the function that reads its whole state.

The proofs don't cover what the SQL statements say, or what the database and the job queue do. These are only tested:

- That a transaction is saved whole or not at all, that the right rows are read and locked, that a new run's row holds its state, and that a run is read back as it was saved.
- That a job reaches the queue as it was given, is run at its time, and is retried after a crash or a failure.
- And so, that a run goes on to its end, and each action and compensation takes effect just once, through crashes, lost replies and races. Those tests compare the record with the spec's rules and with the hosts. The simulations try a sample of the possible faults, and `stet test --for 10m` tries more.
- That a refusal, an abort or the end of an attempt doesn't get ahead of a deadline that passes while it waits for a lock.
- That a gate expires soon after its deadline, that just one of several stops that race is saved, and that the `cause` that's shown is the record's first stop or give-up.
- That just one of several reruns that race is saved, that a repeated key gets the same one, and that the old run and its record stay as they were.
- That only an admin sees the list of accounts, that it has every account and no secret, that disabling shuts an engineer out, and that enabling lets them back in without their old tokens.
- That delays, waits and timeouts are never cut short and run over as little as is said above, that a waiting server is nearly idle, and that `/healthz` follows the database.
- Who the caller is, which attempts a host's faults fail, what each action does to a host, that setting up a host again leaves its state alone, the waits between attempts, which reasons are accepted, the replies and the log.

Four things are checked at run time. A run or a plan that's read from the database is tested against the rules about its state, such as that it has no cycle. Postgres refuses to change or delete an event in the record. It refuses a second rerun of a run. And it refuses a change that would make a rerun's list of disabled engineers differ from the accounts.
