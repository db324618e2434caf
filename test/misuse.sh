#!/bin/sh
# Some rules rest on what the compiler refuses, so a test in Stet can't try them. Each line here
# would let a caller fire an action twice, drop a doubt or a removal, or get round the checks on
# the stoppage log.
set -eu
mkdir -p tmp
trap 'rm -f tmp/misuse.stet' EXIT

check() {
  cat > tmp/misuse.stet <<STET
import laytime { Alarms, Firing, Stoppage, Terms }
import runs

fn main() {
  runs.keeping(() => {
    now = Clock.now()
    var alarms = Alarms.new(Terms { allowed: 72h, daily_rate: 24_000, cap: 60_000 })
    alarms.sheet.log_stoppage("rain", Stoppage { from: now })
    alarms.register("alert", :expiry, (firing: Firing) => Console.print(firing.name), _ => {})
    $1
    alarms.fire_due(now)
  })
}
STET
  stet check tmp/misuse.stet 2>&1
}

# Takes the code of the error that's expected, and the line that should cause it.
refused() {
  if report=$(check "$2") || ! echo "$report" | grep -q "error: $1:"; then
    printf 'not refused as %s: %s\n%s\n' "$1" "$2" "$report"
    exit 1
  fi
}

check 'alarms.sheet.notice = now'
refused use-after-move 'var twin = alarms; twin.fire_due(now)'
refused private-field 'alarms.fired.clear()'
refused private-field 'alarms.doubts.clear()'
refused private-field 'alarms.removed.clear()'
refused private-field 'alarms.fire_due_saving(now, saved => { var kept = saved; kept.fired.clear() })'
refused private-field 'alarms.sheet.stoppages["wind"] = Stoppage { from: now, until: now - 1h }'
