# Notes

## Rules that must always hold
1. My splash screen shows a percentage from 0 to 100 that never goes down during a boot, whichever copy of the server answers, and even if their clocks disagree or a stage is retried. Only a report completes a stage: the bar is at least the percentage of the stages reported so far, and stays below that of the next report until it comes, unless the two are equal. It shows 100 once the final stage has been reported, and never before or in the reply to a start.
2. My filter loses only conditions that I said may be relaxed, in my order, and no more of them than it takes to find enough runs. The answer names the filter that was really used, and how many runs backed it.
3. One unit's runs never fill more than its share of the runs behind an estimate, however often it boots. Its share is 10, or `min_runs` if that's more. The share never makes my filter widen further than it would have without it.
4. A run is never lost, and a stage's duration never changes once it has been reported. A retry changes neither that nor which stage is next.
5. A retry that's repeated, or arrives after a later one, never restarts a stage's clock.
6. Only my device's own key can report its stages, and no other operator can see my fleet or sway its estimates. Ids are short and all fleets share them, so their gaps do show how many devices and runs the other fleets have in all, and shift which new runs meet a condition such as `id < 500`.
7. However often a start is sent in the day that its `idempotency-key` lasts, it has at most one run. That run has just the start's facts, config and device, and the plan that was made for those, by a search that sees the boots which finished before the start was first sent.
8. One odd stage never changes the pace of a boot whose other stages take their median times.
9. With no past runs, skipping a stage never changes how long the later ones are expected to take. The one exception is a run that an older build started, as README.md says under Upgrading.

## Other rules
### Estimates
- A run's filter, past runs, weights and whether it's live are fixed when it starts. Runs that finish later, and edits to its config, only affect later boots.
- A past run counts only under the same config name, and with the same stage names in the same order. So changing the weights or the filter keeps the history, and changing the stages starts a new one.
- Of two runs, the one with the higher id counts as having started last.
- If too few runs match when nothing is left to relax, the estimate uses those that do, even if there are none.
- If the past runs' median durations are all 0, the weights alone decide the percentage.
- A stage that's overdue is expected to end now, so the time left can be 0 before the boot has finished. With no past runs, it can rise at a report even if the run isn't live.
- A stage's clock never reads less than it did when the live bar last moved in this attempt.
- A finished live run still shows its pace, which counts its final stage too.

### Starts, reports and retries
- A start that a device repeats under its `idempotency-key` gets the same unfinished run even if the device's own key has been replaced. An `idempotency-key` that's reused with other facts or another config name gets 409, even if the fleet has no config of that name.
- A device reports its stages in order, and one that it skipped with a duration of 0. A report gets 409 if it's out of order or gives a reported stage another duration, and 400 if the stage is unknown.
- A retry ignores any `idempotency-key`. Its attempt number says whether it's a repeat.
- A run that never finishes is kept, and can still be continued.

### Operators and devices
- The admin chooses whom to trust as an operator, and can't see their fleets. There's no quota on what an operator stores, and an operator can't be disabled or have their password reset.
- Configs, devices and operators can't be deleted.
- A device has one key at a time, and it outlasts its operator's sessions and password.

### Limits
- The 600 starts an hour are counted for each device's key by each copy of the server, which then replies 429. A retry has no rate limit.
- Each copy of the server searches for 4 of a fleet's starts at a time, and 12 in all. The others wait their turn. So a slow filter only delays its own fleet's starts, unless three fleets are slow at once, though all fleets share the database's processors.
- A config has 1 to 100 stages with different names, whole weights from 1 to 1,000,000, up to 20 conditions of up to 500 characters, with up to 500 comparisons in all, and a `min_runs` from 1 to 1,000. A stage lasts up to a day. A name has up to 100 characters, and a firmware or a storage type up to 200.
