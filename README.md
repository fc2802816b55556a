# Incident Runbook Executor

An HTTP service on Postgres that carries out incident runbooks against simulated hosts.
