fn split(condition: Str) -> SameFacts { SameFacts(filters.parse(condition)) }

test "the facts that are asked for exactly are found, however they're written" {
  expect split(
    `firmware = "1.0" and ("sd" = storage and device_id = 7) and cold_boot and device_id = 7`
  ) == SameFacts { firmware: "1.0", cold_boot: true, storage: "sd", device_id: 7 }
}

const conditions: List<Text> = [
  `firmware = "1.0"`,
  `"2.0" = firmware`,
  `firmware != "1.0"`,
  `firmware >= "2"`,
  `storage = "sd"`,
  `storage = "emmc" or device_id = 1`,
  "firmware = storage",
  "cold_boot",
  "cold_boot = false",
  "not (cold_boot and device_id = 2)",
  "device_id = 1",
  "device_id = 2.0",
]

test "a run that meets a filter has those facts, which is enough unless it asks more" {
  filter = filters.parse("({conditions[each(0..12)]}) and ({conditions[each(0..12)]})")
  same = SameFacts(filter)
  for kind in 0..16 {
    firmware = if kind % 2 == 0 { "1.0" } else { "2.0" }
    storage = if kind % 4 < 2 { "sd" } else { "emmc" }
    (cold_boot, device_id) = (kind % 8 < 4, 1 + kind / 8)

    var run = filters.Record()
    run["firmware"] = :text(firmware)
    run["cold_boot"] = :bool(cold_boot)
    run["storage"] = :text(storage)
    run["device_id"] = :int(device_id)

    has_facts = (same.firmware else firmware) == firmware
      and (same.cold_boot else cold_boot) == cold_boot
      and (same.storage else storage) == storage
      and (same.device_id else device_id) == device_id
    expect filter.matches(run) == has_facts or (has_facts and same.asks_more)
    expect filter.matches(run) == parts_of(filter).all(part => part.matches(run) == true)
  }
}
