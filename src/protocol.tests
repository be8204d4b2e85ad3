test parse_command {
  ["symptom", "hums"]            => :symptom("hums", true)
  ["symptom", "hums", "yes"]     => :symptom("hums", true)
  ["symptom", "hums", "no"]      => :symptom("hums", false)
  ["symptom", "hums", "unknown"] => :symptom("hums", none)
  ["tools", "meter", "clamp"]    => :tools(["meter", "clamp"])
  ["time", "any"]                => :time(none)
  ["time", "0"]                  => :time(0)
  ["time", "100000"]             => :time(100_000)
  ["lift", "90"]                 => :lift_time(90)
  ["skip", "volts"]              => :skip("volts")
  ["pump", "up"]                 => :pump_up
  ["pump", "down"]               => :pump_down
  ["repaired", "motor"]          => :repaired("motor")
  ["reopen"]                     => :reopen
  ["trial"]                      => :trial
}

test "a line that only looks like POWER OFF is refused" {
  line = each("POWER OF", "OFF", "POWEROFF", "POWER OFF?", "POWER OFF NOT", "NO POWER OFF")
  expect parse(line) fails Refusal { reason: :unknown, .. }
}
