# Incident Runbook Executor

When a service fails in the night, the on-call engineer follows a runbook: drain a host, flip a setting, check its health. This HTTP service carries out such runbooks on simulated hosts, so that a team can rehearse them.

It runs each step once its prerequisites have completed, retries those that fail, and waits at gates for a second person's approval. If a step gives up or someone stops the run, it undoes the completed steps, last first. It records all of this in Postgres, for a later review.

## A rehearsal

You need Stet, Postgres 14 or later, curl and jq. Start the server from this folder, with a first admin:

    ADMIN_NAME=root ADMIN_PASSWORD='choose a long phrase' stet run

That starts a database of its own, and says which folder it's in. The examples expect a new one, so remove that folder to start again.

Once the server says that it's ready, paste this into bash in another terminal. The admin adds an engineer, Ann. She sets up a host whose health checks fail, saves a runbook of three steps and starts a run. The admin then approves its gate.

    api() { token=$1 path=$2; shift 2; curl -s "127.0.0.1:8080$path" -H "Authorization: Bearer $token" "$@"; }
    login() { curl -s 127.0.0.1:8080/login --json "$1" | jq -r .token; }

    root=$(login '{"name": "root", "password": "choose a long phrase"}')
    api $root /engineers --json '{"name": "ann", "password": "another long phrase"}' | jq -r '"added \(.name)"'
    ann=$(login '{"name": "ann", "password": "another long phrase"}')

    api $ann /hosts/web-1 -X PUT --json '{"faults": [{"action": "check_health"}]}'
    api $ann /runbooks --json '{"title": "Safe mode", "steps": [
      {"name": "drain", "host": "web", "action": {"type": "drain"}, "compensation": {"type": "undrain"}},
      {"name": "flip", "host": "web", "needs": ["drain"], "is_gated": true,
       "action": {"type": "set", "setting": "mode", "value": "safe"},
       "compensation": {"type": "unset", "setting": "mode"}},
      {"name": "check", "host": "web", "needs": ["flip"], "action": {"type": "check_health"}}]}' |
      jq -r '"saved runbook \(.id)"'
    api $ann /runs --json '{"runbook_id": 1, "hosts": {"web": "web-1"}}' | jq -r '"started run \(.id)"'

    sleep 2
    api $root /runs/1/steps/flip/approve -X POST
    sleep 6
    api $ann /runs/1/events | jq -r '.items[] | [.kind, .step, .engineer | values] | join(" ")'

It prints this, which ends with the run's record:

    added ann
    saved runbook 1
    started run 1
    run_started ann
    action_began drain
    action_succeeded drain
    approved flip root
    action_began flip
    action_succeeded flip
    action_began check
    action_failed check
    action_began check
    action_failed check
    action_began check
    action_failed check
    gave_up check
    compensation_began flip
    compensation_succeeded flip
    compensation_began drain
    compensation_succeeded drain
    run_rolled_back

The check gave up after three attempts, so `flip` and then `drain` were undone.

## What's proved, and what's only tested

The rules of a run are proved for every runbook and every order of events. The proofs don't cover the database or the saved jobs that move a run along. So it's only tested that a run is stored and read back faithfully, and that these promises hold through crashes and races. Those tests try a sample of the possible failures.

| Promise | What's proved | What's only tested |
|-|-|-|
| No cycles | A runbook with a cycle fails its check. When the check names a cycle, it's a real one. | The runbook then isn't saved, and the reply has those names. |
| Steps in order | A step never starts before its prerequisites have completed, or before its gate is approved. | |
| A second person | Whoever started a run never approves or refuses its gates, even by a carried approval. | The server knows who is calling. |
| Stopping | After a give-up or a stop, no step starts, no other stop counts, and the run never succeeds. | The run shows the right `cause`. |
| Undoing | Only completed steps are undone, last first. A compensation that has succeeded is never tried again, and a run isn't `rolled_back` until every one that's owed has succeeded. | Each action and compensation takes effect on its host just once. |
| No stalls | A run that's `running` or `rolling_back` always has something to do next. | That gets done, even after a crash. |
| Timeouts | Once an unapproved gate's time is up, no step starts and no approval, refusal or abort counts. No gate expires early, and the earliest deadline expires first. | The expiry is recorded promptly. |
| Reruns | Only a run that's `rolled_back` is rerun. It keeps no approval after a stop. After a give-up, it keeps all but the caller's and those of the engineers who were found to be disabled. | The right engineers are found. A run is rerun at most once, and stays as it was. |
| The record | Every start, approval, stop, attempt and ending is sent to the record, with its time and any engineer or host. | The record is saved with the change, and can't be altered. |

Take anything else on this page as only tested. That includes accounts and who may do what, how hosts behave, how exact the times are, the health check, the replies and the log.

`stet prove` checks the proofs, and `stet test --scripts` runs the tests.

## Stopping a run

There are three ways to stop a run:

- **Abort it.** Any engineer may, including its starter.
- **Refuse a gate.** Whoever could approve a gate may refuse it, even before the run reaches it.
- **Let a gate expire.** Give its step a `gate_timeout_ms`. That counts from when the step's last prerequisite completed, or from the run's start if it has none, and goes on while the server is down. While the step waits, the run shows its `expires_at`. If the time of several gates is up, the one with the earliest deadline expires.

This goes on from the rehearsal:

    api $ann /runs --json '{"runbook_id": 1, "hosts": {"web": "web-1"}}' | jq -r '"started run \(.id)"'
    sleep 1
    api $root /runs/2/steps/flip/refuse --json '{"reason": "Peak traffic"}'
    api $ann /runs/2 | jq -c '.cause | {kind, step, engineer, reason}'

It prints:

    started run 2
    {"kind":"gate_refused","step":"flip","engineer":"root","reason":"Peak traffic"}

A stop works as a give-up does. No step starts or is tried again, an attempt that's under way may end, and then the completed steps are undone, last first. The step whose gate stopped the run is `refused` or `expired`, and others that won't go on are `canceled`. A stopped run can't be resumed.

Only the first cause counts. After it, an abort, an approval or a refusal gets 409 `stopped` or `given_up`, and from a gate's deadline on it gets `stopped`. Aborting a run that has succeeded gets 409 `succeeded`. A run that's `rolling_back` or `rolled_back` has a `cause`, which is the event in its record that began the rollback: `aborted`, `gate_refused`, `gate_expired` or the first `gave_up`.

## Running a run again

Any engineer may rerun a run that's `rolled_back`. That starts a new run of the same runbook on the same hosts, with the caller as its starter, and with the old run's id as its `rerun_of`. Every step starts afresh, and the old run stays as it was. This goes on from the rehearsal:

    api $ann /hosts/web-1 -X PUT --json '{}'
    api $ann /runs/1/rerun -X POST | jq -r '"started run \(.id)"'
    sleep 1
    api $ann /runs/3 | jq -c '{status, rerun_of, approved_by: .steps[1].approved_by}'

With the host mended, the rerun succeeds on the approval that the admin gave before:

    started run 3
    {"status":"succeeded","rerun_of":1,"approved_by":"root"}

- **After a give-up, approvals carry over,** so those gates don't wait again. Straight after `run_started`, the new record has an `approval_carried` event for each, with its `step` and `engineer`.
- **The caller's own approvals don't,** since nobody approves a run that they started. To keep them all, have someone who gave none of them ask for the rerun.
- **Nor do those of an engineer who's disabled** when the rerun starts. An approval that's left behind doesn't come back in a later rerun.
- **After a stop, none does.** A gate without a carried approval waits as in any new run, and its timeout counts afresh.

A run is rerun once, and after that gets 409 `already_rerun`. One that isn't `rolled_back` gets 409 `not_rolled_back`. If the rerun is rolled back too, rerun that, and the approvals that were carried to it count like its own.

## How exact the times are

A host's delay, a wait between attempts and a gate's timeout are never cut short, going by the clock of the server that ends them. On a server with nothing else to do, each runs over by at most 50 ms, and usually by less than 10. A server that's only waiting asks the database for work twice a second, and is otherwise idle.

They may run over by more in these cases:

- **The server is busy.** A run makes one change at a time, and each takes a few milliseconds, or about 15 in the largest runbook. So attempts that end together queue up. With 50 steps side by side, we've seen a delay run over by 100 ms, and with 500 by half a second.
- **The server or the database was down.** A time that passed during an outage is met once that's over, and one that comes in the second after it may be half a second late. Work that the database failed is tried again within 30 seconds. If a server dies in the middle of a change, that change is about 20 seconds late.
- **The database's clock is behind the server's** by more than half a second.

## Shutting someone out

Disabling an engineer takes their account's id, which an admin finds in the list of accounts. This goes on from the rehearsal, in bash, and reads every page of the list.

    accounts() {
      after=
      while page=$(api $root "/engineers?after=$after"); do
        jq -r '.items[] | [.id, .name, .disabled] | join("\t")' <<< "$page"
        after=$(jq -r '.next // empty' <<< "$page")
        [ -n "$after" ] || break
      done
    }

    accounts | grep -iF 'ann'

That prints the id, the name and `disabled` of each account whose name has "ann" in it, such as:

    m0668a13e0df416fd818211fb0691e9a4	ann	false

Disable the right one by its id:

    api $root /engineers/m0668a13e0df416fd818211fb0691e9a4/disable -X POST

Ann's tokens stop working at once, and she can't log in. She stays in the list, with `disabled` true. Her runs go on, and a run that has her approval keeps it, so abort any that shouldn't. No rerun gets her approvals while she's disabled.

To undo that, enable her by the same id:

    api $root /engineers/m0668a13e0df416fd818211fb0691e9a4/enable -X POST

She can then log in with her old password, though her old tokens stay dead. Her approvals carry over again, but not one that a rerun has already left behind.

## Limits

- **A second person is any other account.** Admins may start runs, and they're trusted, since they make the accounts and know each first password. So nothing stops an admin from approving their own run as someone else.
- **An admin can't be disabled.** When someone who knew an admin's password leaves, change it with `POST /password`, which ends that account's other sessions. Changing `ADMIN_PASSWORD` doesn't change the password of an account that exists.
- **Two names may look alike,** such as "ann" and "аnn" with a Cyrillic "а", and a record has only the name. So the admin who adds one has to check it.
- **Runs that share a host don't wait for each other,** so one's rollback can undo what another relies on.
- **An attempt keeps the delay that it began with,** even if its host is set up again, and a rollback waits for it.
- **A compensation that keeps failing holds up the earlier ones,** until its host is mended.
- **Only the record is complete.** The log may lose a line, in a crash or when a reply from the database is lost. So review a run from `GET /runs/:id/events`.
- **There are no quotas,** and no host, runbook or run is ever deleted, so watch the database's disk. One run of the largest runbook takes about 200 MB until Postgres vacuums, or 1 GB if all its steps keep failing.

## The API

All routes but `/login` and `/healthz` need a bearer token. A list has `items`, and a `next` to pass as `?after=` if there are more.

| Route | What it does |
|-|-|
| `GET /healthz` | Gets 200 while the database answers a query within three seconds, and otherwise 503. It shows the database's loss or return within five seconds |
| `POST /login` | Takes `name` and `password`, and returns a `token` |
| `POST /logout` | Ends the session |
| `POST /password` | Takes `old_password` and `password`, and returns a new `token` |
| `POST /engineers` | For an admin. Takes `name` and `password`, and returns the account's `id` |
| `GET /engineers` | For an admin. Lists every account's `id`, `name`, `role` (1 for an admin, or else 0) and `disabled`, oldest first |
| `POST /engineers/:id/disable` | For an admin. Shuts an engineer out |
| `POST /engineers/:id/enable` | For an admin. Lets a disabled engineer log in again. It gets 204 even if the account isn't disabled |
| `PUT /hosts/:name` | Adds a host if it's new, and sets its `delay_ms` and `faults` |
| `GET /hosts`, `GET /hosts/:name` | Lists the hosts, or shows one's `state` and `behavior` |
| `POST /runbooks` | Saves a `title` and `steps`, and returns an `id` |
| `GET /runbooks`, `GET /runbooks/:id` | Lists the runbooks, or shows one |
| `POST /runs` | Starts a `runbook_id` on `hosts`, which maps each role to a host. A retry with the same `Idempotency-Key` header starts no second run |
| `POST /runs/:id/steps/:step/approve` | Approves a gate. Whoever started the run gets 403 |
| `POST /runs/:id/steps/:step/refuse` | Takes a `reason`, and stops the run. Its errors are those of approving |
| `POST /runs/:id/abort` | Takes a `reason`, and stops the run |
| `POST /runs/:id/rerun` | Starts a rolled-back run afresh, and returns the new run's `id`. It takes an `Idempotency-Key` as `POST /runs` does |
| `GET /runs`, `GET /runs/:id` | Lists the runs, with an optional `?status=`, or shows one, with its steps and any `cause` or `rerun_of` |
| `GET /runs/:id/events` | The record of a run, in order |

- **A step** has a `name`, a `host` and an `action`. The `host` is a role, such as `web`, which each run gives to one host. It may also have `needs`, a `compensation`, `is_gated` and `max_attempts`, which is 3 by default. A gated one may have a `gate_timeout_ms`, from 1 to 604,800,000 (a week). On any other step, that gets 422 `timeout_without_gate`.
- **A `reason`** has 1 to 500 characters, isn't all white space and has no NUL. It's kept as written.
- **An action's `type`** is `drain`, `undrain`, `restart` (with a `process`), `set` (with a `setting` and a `value`), `unset` (with a `setting`) or `check_health`.
- **A fault** such as `{"action": "restart", "times": 2}` fails the host's next two restarts. With no `times`, it fails them all. `delay_ms` is how long each action takes.
- **A run's `status`** is `running`, `awaiting_approval`, `succeeded`, `rolling_back` or `rolled_back`.
- **A runbook or a run that can't work** gets 422, with the `names` of the steps, roles or hosts at fault, as in `{"error": "…", "code": "cycle", "names": ["a", "b"]}`.

## Deploying it

`stet build` writes the server to tmp/main. Give it a database on Postgres 14 or later, and a first admin:

    export DATABASE_URL=postgres://localhost/runbooks
    ADMIN_NAME=root ADMIN_PASSWORD='choose a long phrase' tmp/main

It listens on 127.0.0.1:8080, unless you set `HOST` and `PORT`. `HOSTS` lists the names that it answers to. Any number of copies can share the database.

### Upgrading

Any build that can enable an engineer again may serve beside this one. Older ones need some care.

To upgrade from a build that couldn't stop runs, shut down all of its copies first. One that's still serving would go on with a stopped run, and ignore a gate's timeout. It won't start again on the upgraded database.

A later build that couldn't enable an engineer again may go on serving beside this one during an upgrade, though it won't start again either. Until it's shut down, it may still carry a disabled engineer's approval over, or blame the wrong gate. It answers 500 when it's asked to disable someone, so ask this build. One that can't rerun runs carries out reruns like any other runs. But it shows no `rerun_of`, and answers 500 for a page of a record that has a carried approval.
