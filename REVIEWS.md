# Reviews

## 2027-01-07, at 097d814
Two bugs, both in what a search costs. I found no wrong estimate, lost data, panic or way into another fleet.

### Bugs
**1. After a rollout, a fleet with a `starts_with` or `>=` filter takes minutes to start, and most starts get 503.**
- **Input.** A config has two stages, and 500,000 finished runs from about 2,000 devices, on firmware 1.0 and 2.0. Its `filter` and its `relax` are both `["firmware starts_with \"3.\""]`, which is the form of README's example. Then 2,000 devices send `POST /runs` at once, with firmware 3.0. I added the history by SQL and analyzed it, on four cores.
- **The right answer** is 201 for all of them within seconds. They all ask the same question, and one such start alone takes about a second or less. The same burst is done in 7 to 8 s with `firmware starts_with "2."`, `firmware in ("3.0", "3.1")` or `firmware = $firmware`. README warns of a second for each million runs, and NOTES.md allows a 503, but neither leads an operator to expect minutes.
- **What it did.** 228 got 201, and 1,772 got 503. When each device tried again a second after a 503, the last got its run after 263 s, on its tenth try. With `firmware >= "3"`, that was 200 s. Until then a screen has no estimate. Another fleet wasn't delayed.

**2. A search that only asks for the same facts can read far more than 11,000 rows.** This one is small.
- **Input.** In that history, 100,000 of the runs are one unit's, all on firmware 1.0. That's a week of rebooting at the rate that's allowed. The filter is `["firmware = $firmware", "device_id = $device_id"]`, and that unit starts a run on 2.0.
- **The right answer** is "about 11,000 rows at most, however many have been kept", as README says. Either condition alone meets that.
- **What it did.** It read 100,002 rows, counted as in test/long_history.py. The estimate was right, and took 0.1 s.

### Known gaps, for the owner to decide
README.md or NOTES.md names each of these. I tried them, and they could hurt a user.
- **A unit in a reboot loop can still take over its fleet's estimates.** Twenty kiosks each had one 20 s boot, and a broken unit's boots took 0.2 s. After 9,001 of those, a kiosk was still told 20,000 ms. After 10,000, which the rate limit allows in 17 hours, it was told 200 ms, with `has_enough_runs` true.
- **A live bar can stand still for a whole attempt.** A 10 s stage was retried after 30 s, at 48%. The bar was still at 48% 31 s into the new attempt. This is the open question in NOTES.md.
- **One reply from a clock that's ahead lasts for the rest of the attempt.** I stood in for one that's a minute ahead by moving the stage's start. With that put right, a 10 s stage that had just begun stayed at 49% and late.
- **A unit that sends the same `idempotency-key` at each boot** gets 201 and 100% as its next boot begins, and that boot isn't recorded.
- **`firmware >= "2.9"` leaves out 2.10,** with no warning when the config is saved.
- **Three fleets with slow filters delay the others' starts.** With 0.5 s searches, a fourth fleet's start went from 0.03 s to 0.9 s. Its estimates weren't delayed.

### What else I tried, and found right
- 900 random boots against a model written from README.md, with config edits, widening, shares, unfinished runs and extreme weights and durations.
- About 40 odd texts as names and facts, about 40 odd conditions, bad attempts and ids, and paging through 302 configs.
- No key, a sibling's, another fleet's and a replaced one, a changed password, and the limit of 600 starts.
- Two copies of the server: 32 repeats of one start at once, a kill after a retry, and 24,000 overlapping polls, retries and reports, in which no bar fell.
- The largest config, on 999 past runs and with all 20 conditions relaxed: a start takes 1 s. With 100 stages and no widening, 2,000 starts at once took 26 s, which is near the 30 s limit.

## 2027-01-07, a second review, at 12acba4
I looked where the first review didn't, and found two bugs, both in how long a start takes. I found no wrong estimate, lost data, panic or way into another fleet. I added each long history by SQL and analyzed it. The server, the database and the callers shared four cores.

### Bugs
**1. Devices that give up on a start and send it again can jam their fleet's starts for minutes.**
- **Input.** A config has 12 stages and README's example `filter` and `relax`. It has 500,000 finished runs from 2,000 devices on 50 firmwares, as in slow/fleet_starts_at_once.py. Then 6,000 devices send `POST /runs` at once, each with its own `idempotency-key`. A device hangs up if it has no reply in 5 s, waits up to 2 s at random, and sends the same start again.
- **The right answer** is that every device has its run within seconds. When the same devices just wait, they all get 201 in 10 to 22 s. README says that a repeat gets the same run, and gives no least time that a device must wait. NOTES.md says that a repeat waits and searches too, and allows a 503, but doesn't lead an operator to expect minutes.
- **What it did.** After 180 s, only 97 devices had their run, and there had been 57,912 replies of 503. All 6,000 runs had been saved, but a device without its run's id can't report a stage or show an estimate. It depends on timing, so try it more than once. The table has my other tries. I didn't measure whether the jam delays other fleets.

| Devices | Filter | All done, if they wait | Hang up after | What happened |
|---|---|---|---|---|
| 6,000 | README's | 10 to 22 s | 5 s | Once, 3,748 had a run after 240 s. Once, all did in 17 s |
| 6,000 | README's | 10 to 22 s | 10 s | Once it took 180 s, and once 15 s |
| 2,000 | README's | 4 s | 2 s | All had a run in 8 s |
| 2,000 | README's | 4 s | 1 s | 373 had a run after 120 s |
| 2,000 | `device_id != $device_id`, with 4 stages and one firmware | 6 s | 2 s | 727 had a run after 90 s |

**2. After a rollout, README's own example filter can read the whole history.** This one is small. Unlike the first review's second bug, it needs no odd unit and no `device_id`.
- **Input.** A config with that filter has 500,000 finished runs, all cold boots on firmware 1.0 and emmc. The server has handled 120 starts with those facts. Then devices start on firmware 2.0.
- **The right answer** is "about 11,000 rows at most, however many have been kept", as README says of this very filter.
- **What it did.** Four of the first 10 starts, and 8 of the first 400, each read about 500,000 rows. They took 0.4 to 0.7 s, where the others took 0.02 s or less. The estimates were right, and it passed by itself. `storage = $storage` does the same with a new kind of storage. A server that had just been started didn't do it.

### Known gaps, for the owner to decide
README.md or NOTES.md allows each of these. I tried them, and they could hurt a user.
- **Five boots of one broken unit can decide the estimate for a new firmware.** Twenty kiosks each had a 20 s boot on 1.0, under README's filter. A broken unit was first onto 2.0, and booted five times in 0.2 s. A healthy kiosk on 2.0 was then told 200 ms, with `has_enough_runs` true, where it had been told 20,000 ms. Revoking the broken unit's key didn't change that.
- **With no past runs, a skipped first stage makes the boot look nearly over.** Reported with a duration of 0, as NOTES.md asks, it gave 10% and a `time_left_ms` of 0. A live run was late a second later.

### What else I tried
Two things were odd, but I don't count them as bugs:
- A config within NOTES.md's limits gets 400 if it has over 500 comparisons in all. The message is clear, but NOTES.md doesn't give that limit.
- A start that's repeated across an upgrade from the early build f6e663f gets a new run. From 6fe4b18, it gets the same one.

These were right:
- Upgrades from those two builds with runs under way, a kill while an index was being built, and two copies upgrading at once.
- 2,000 live devices through a whole boot, with 64,000 polls, retries and reports. There was no error, and no bar fell.
- 600 devices booting while 389 connections to the database were killed. Each had one run, every duration was kept, and no bar fell.
- Revoking or replacing a key while up to 32 callers were using it, and callers hanging up on a slow filter.
- Misspelt, doubled and null fields in a config, and about 50 more odd conditions. None was saved and then failed at a boot.
- Odd `idempotency-key`s, repeated requests for a key or a config, the longest facts in four-byte characters, and bad paging.
