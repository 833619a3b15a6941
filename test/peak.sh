#!/bin/sh
# Runs each workload of bench/peak.stet in a process of its own, since a process has just one peak.

set -e
stet build bench/peak.stet -o tmp/peak
count=$(tmp/peak)
status=0
for number in $(seq "$count"); do
  tmp/peak "$number" || status=1
done

exit $status
