fn strategy_for(condition: Str) -> Strategy { Strategy(filters.parse(condition), own_id: 7) }

test "the facts that are asked for exactly are found, however they're written" {
  expect strategy_for(
    `firmware = "1.0" and ("sd" = storage and device_id = 7) and cold_boot and device_id = 7`
  ) == :exact_facts(ExactFacts { firmware: "1.0", cold_boot: true, storage: "sd", device_id: 7 })
}

test "a filter that asks for more than exact facts goes by what it asks of the device" {
  expect strategy_for("cold_boot and device_id != 7") is :other_devices(rest, 7)
    and Strategy(rest) == :exact_facts(ExactFacts { cold_boot: true })
  expect strategy_for(`firmware >= "2" and device_id = 8`) is :one_device
  expect strategy_for("cold_boot and device_id != 8") is :whole_history
  expect strategy_for(`firmware = "1.0" and firmware = "2.0"`) is :whole_history
}

const conditions: List<Text> = [
  `firmware = "1.0"`,
  `"2.0" = firmware`,
  `firmware != "1.0"`,
  `firmware >= "2"`,
  `storage = "sd"`,
  `storage = "emmc" or device_id = 1`,
  "firmware = storage",
  "cold_boot",
  "cold_boot = false",
  "not (cold_boot and device_id = 2)",
  "device_id = 1",
  "device_id = 2.0",
]

test "the runs that meet a filter are those with its exact facts, or are of its one device" {
  filter = filters.parse("({conditions[each(0..12)]}) and ({conditions[each(0..12)]})")
  strategy = Strategy(filter)
  var devices = Set<Int>()
  for kind in 0..16 {
    firmware = if kind % 2 == 0 { "1.0" } else { "2.0" }
    storage = if kind % 4 < 2 { "sd" } else { "emmc" }
    (cold_boot, device_id) = (kind % 8 < 4, 1 + kind / 8)

    var run = filters.Record()
    run["firmware"] = :text(firmware)
    run["cold_boot"] = :bool(cold_boot)
    run["storage"] = :text(storage)
    run["device_id"] = :int(device_id)

    if strategy is :exact_facts(facts) {
      has_facts = (facts.firmware else firmware) == firmware
        and (facts.cold_boot else cold_boot) == cold_boot
        and (facts.storage else storage) == storage
        and (facts.device_id else device_id) == device_id
      expect filter.matches(run) == has_facts
    }

    if filter.matches(run) == true { devices.add(device_id) }
    expect filter.matches(run) == parts_of(filter).all(part => part.matches(run) == true)
  }

  if strategy is :one_device { expect devices.size <= 1 }
}
