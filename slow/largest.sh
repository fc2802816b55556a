#!/bin/sh
# Carries out and undoes a runbook of the largest size, which takes over a minute. It needs the
# built server in PROGRAM, two free ports from PORT on, and an empty database in DATABASE_URL.
set -e
script=$(cd "$(dirname "$0")/../test" && pwd)/two_servers.py
folder=$(mktemp -d)
trap 'rm -r "$folder"' EXIT
cd "$folder"
STEPS=500 "$script"
