# Notes

## Open questions
There are none.

## Rules that must always hold
1. My splash screen shows a percentage from 0 to 100, and it never goes down during a boot. That goes for a live bar too, whichever copy of the server answers, and even if their clocks disagree or a stage is retried.
2. It shows 100 once the final stage has been reported, and never before.
3. My filter loses only conditions that I said may be relaxed, in my order, and no more of them than it takes to find enough runs.
4. The answer names the filter that was really used, and how many runs backed it.
5. A run is never lost, and a stage's duration never changes once it has been reported.
6. Only my device's own key can report its stages, and no other operator can see my fleet or sway its estimates. Ids are short and all fleets share them, so their gaps do show how many devices and runs the other fleets have in all, and shift which new runs meet a condition such as `id < 500`.
7. One unit's runs never fill more than its share of the runs behind an estimate, however often it boots. Its share is 10, or `min_runs` if that's more.
8. The share never makes my filter widen further than it would have without it.
9. A saved run has just the facts, config and device of the request that started it, and the plan that was made for those.
10. Time alone never completes a stage. A live bar is at least the percentage of the stages reported so far, and stays below that of the next report until it comes, unless the two are equal.
11. One odd stage never changes the pace of a boot whose other stages take their median times.
12. A retry that's repeated, or arrives after a later one, never restarts a stage's clock.
13. A retry never changes a reported duration, or which stage is next.
14. However often a start is sent in the day that its `idempotency-key` lasts, it has at most one run, whose search sees the boots that finished before it was first sent. A start never shows 100%.
15. With no past runs, skipping a stage never changes how long the later ones are expected to take.

## Other rules
- If too few runs match when nothing is left to relax, the estimate uses those that do, even if there are none, and says that they weren't enough.
- A run's filter, past runs, weights and whether it's live are fixed when it starts. Runs that finish later, and edits to its config, only affect later boots.
- A past run counts only if it finished, under the same config name and with the same stage names in the same order. So changing the weights, the filter or `live` keeps the history, and changing the stages starts a new one.
- Of two runs, the one with the higher id started last, whichever finished first.
- If the past runs' median durations are all 0, the weights alone decide the percentage.
- A run that an older build started with no past runs goes on taking a skipped stage for one that took no time, despite rule 15, so that its live bar doesn't fall at the upgrade.
- Unless a run is live, its percentage only moves when a stage is reported.
- A stage that's overdue is expected to end now, so the time left can be 0 before the boot has finished. It can rise at a retry, and at a report if the run is live or there are no past runs.
- A stage's clock is read on the copy of the server that answers, but never reads less than it did when the live bar last moved in this attempt. So a copy whose clock is behind holds the bar still until it catches up, and copies may disagree about the time left and `is_late`.
- A finished live run still shows its pace, which counts its final stage too.
- Asking for the estimate has no rate limit, and nor does a retry.
- A live bar waits at a retry, so a unit that retries late in a stage may show a still bar for the rest of it.
- A retry ignores any `idempotency-key`. Its attempt number says whether it's a repeat.
- A device reports its stages in order, and one that it skipped with a duration of 0. A report that's out of order gets 409.
- Reporting a stage again with another duration gets 409, and an unknown stage gets 400.
- A start that a device repeats under its `idempotency-key` gets the same unfinished run even if the device has a new key. An `idempotency-key` that's reused with other facts or another config name gets 409.
- A run that never finishes is kept, and can still be continued. Configs, devices and operators can't be deleted.
- The admin adds the operators, and chooses whom to trust. There's no quota on what an operator stores, and an operator can't be disabled or have their password reset.
- A device has one key at a time, and it outlasts its operator's sessions and password. The admin can't see other operators' fleets.
- Each copy of the server lets a key start 600 runs an hour, counting repeats, and then replies 429.
- Each copy of the server searches for 4 of a fleet's starts at a time, and 12 in all. The others wait, and one that isn't done within 30 s gets 503 and can be tried again. A repeat of a start that has its run takes no turn. So a slow filter only delays its own fleet's starts, unless three fleets are slow at once, though all fleets share the database's processors.
- Starts that are waiting for the same search may share one, but never one that began before they arrived.
- A config has 1 to 100 stages with different names, whole weights from 1 to 1,000,000, up to 20 conditions of up to 500 characters, with up to 500 comparisons in all, and a `min_runs` from 1 to 1,000. A stage lasts up to a day. A name has up to 100 characters, and a firmware or a storage type up to 200.
