#!/bin/sh
# Runs the built demo on real folders: the sample traces, odd files, and large inputs.
set -e

work=$(mktemp -d)
trap 'rm -rf "$work"' EXIT
stet build demo/main.stet -o "$work/demo"

# Expects the demo, given the folder $1, to exit with $2 and to print what's on standard input.
# If there's a $3, it's the limit on violations.
expect() {
  code=0
  "$work/demo" "$1" ${3+"$3"} > "$work/printed" < /dev/null || code=$?
  diff - "$work/printed"
  test "$code" = "$2"
}

expect demo/traces 1 <<'END'
buggy.trace:3: timeout idle never fired, but was due on tick 15
buggy.trace:6: timeout batch fired on tick 10, but was due on tick 3
buggy.trace:7: timeout batch fired on tick 11, but had already fired at line 6
clock-skew.trace:3: trace rejected: ticks go backwards, from 7 to 6
server.trace:6: timeout slot-1 never fired, but was due on tick 28
server.trace:7: timeout slot-1 was still waiting when its name was armed again at line 8
6 findings in 4 traces
END

expect demo/traces 1 0 <<'END'
buggy.trace:3: timeout idle never fired, but was due on tick 15
buggy.trace:7: timeout batch fired on tick 11, but had already fired at line 6
buggy.trace: 1 violation not listed
clock-skew.trace:3: trace rejected: ticks go backwards, from 7 to 6
server.trace:6: timeout slot-1 never fired, but was due on tick 28
server.trace: 1 violation not listed
6 findings in 4 traces
END

expect demo/traces 2 -1 < /dev/null

"$work/demo" "$work/typo" 2>&1 | grep -q '"the folder of traces": no such file or folder$'
"$work/demo" "$work/demo" 2>&1 | grep -q "\"the folder of traces\": it isn't a folder\$"

mkdir "$work/traces"
expect "$work/traces" 2 < /dev/null

cp demo/traces/good.trace "$work/traces"
expect "$work/traces" 0 <<'END'
0 findings in 1 trace
END

# A link to a folder inside is no trace, even if it makes a loop.
mkdir "$work/traces/run-7"
ln -s run-7 "$work/traces/latest"
ln -s .. "$work/traces/run-7/up"
expect "$work/traces" 0 <<'END'
0 findings in 1 trace
END

# A pipe mustn't hang the check, and a link mustn't lead it out of the folder.
mkfifo "$work/traces/pipe"
echo "0 fire secret" > "$work/outside"
ln -s ../outside "$work/traces/link"
ln -s pipe "$work/traces/to-pipe"
ln -s .. "$work/traces/up"
expect "$work/traces" 1 <<'END'
link: access is denied
pipe: it's a pipe, a socket or a device that can't be used here
to-pipe: it's a pipe, a socket or a device that can't be used here
up: access is denied
4 findings in 5 traces
END

# A file that's too large for memory mustn't stop the check. This one takes up no space on the disk.
mkdir "$work/crashed"
truncate -s 1T "$work/crashed/core"
echo "0 fire ghost" > "$work/crashed/run.trace"
expect "$work/crashed" 1 <<'END'
core: it's too large for max_trace_bytes, or for the handle's own limit
run.trace:1: timeout ghost fired on tick 0, but hadn't been armed
2 findings in 2 traces
END

# A run may die before its first event or in the middle of a character, and a subfolder may be too
# deep to list. None of that hides a bad timeout.
mkdir "$work/cut"
touch "$work/cut/.gitkeep" "$work/cut/empty"
printf '0 timeout a completions=0 ticks=5\n5 fire a\n6 fire a\n# caf\303' > "$work/cut/run"
mkdir -p "$work/cut/$(awk 'BEGIN { for (i = 0; i < 25; i++) printf "%0200d/", 0 }')"
"$work/demo" "$work/cut" | sed 's|^[0/]*:|DEEP:|' > "$work/printed"
diff - "$work/printed" <<'END'
DEEP: the path or the operation is invalid
empty: trace has no events
run:3: timeout a fired on tick 6, but had already fired at line 2
run:4: trace rejected: this line isn't a well-formed event
4 findings in 2 traces
END

# All the timeouts are pending at once and wait for the last completion, so a replay that visited
# each of them at each completion would take minutes.
mkdir "$work/large"
awk -v n=250000 'BEGIN {
  for (i = 0; i < n; i++) {
    print i, "timeout t" i, "completions=" (n - i), "ticks=" n
    print i, "submit r" i
    print i, "complete r" i
  }
  for (i = 1; i < n; i++) print n - 1, "fire t" i
  print n, "fire t0"
}' > "$work/large/a.trace"
expect "$work/large" 1 <<'END'
a.trace:1000000: timeout t0 fired on tick 250000, but was due on tick 249999
1 finding in 1 trace
END

# One name is armed a million times, and another is updated a million times. A replay that looked
# back over a name's armings or updates would take hours.
mkdir "$work/one-name"
awk -v n=1000000 'BEGIN {
  for (i = 0; i < n; i++) {
    print i, "timeout slot completions=0 ticks=1"
    if (i != 500000) print i + 1, "fire slot"
  }
}' > "$work/one-name/armed"
awk -v n=1000000 'BEGIN {
  print "0 timeout slot completions=0 ticks=2"
  for (i = 1; i <= n; i++) print i, "update slot completions=0 ticks=2"
  print n + 2, "tick"
}' > "$work/one-name/updated"
expect "$work/one-name" 1 <<'END'
armed:1000001: timeout slot was still waiting when its name was armed again at line 1000002
updated:1000001: timeout slot never fired, but was due on tick 1000002
2 findings in 2 traces
END

# Every finding is printed, however many files there are and however many findings each has.
mkdir "$work/many"
awk -v folder="$work/many" 'BEGIN {
  for (i = 1000; i < 4000; i++) {
    for (line = 1; line <= (i == 1000 ? 100000 : 1); line++) {
      print line, "fire t" > (folder "/" i)
      print i ":" line ": timeout t fired on tick " line ", but hadn\047t been armed"
    }
    close(folder "/" i)
  }
  print "102,999 findings in 3,000 traces"
}' > "$work/many.expected"
expect "$work/many" 1 < "$work/many.expected"

# A million timeouts each fire a tick late, and only the first ten are listed.
mkdir "$work/flood"
awk -v n=1000000 'BEGIN {
  for (i = 1; i <= n; i++) print "0 timeout t" i, "completions=0 ticks=5"
  for (i = 1; i <= n; i++) print "6 fire t" i
}' > "$work/flood/run"
awk 'BEGIN {
  for (i = 1; i <= 10; i++) {
    print "run:" (1000000 + i) ": timeout t" i " fired on tick 6, but was due on tick 5"
  }
  print "run: 999990 violations not listed"
  print "11 findings in 1 trace"
}' > "$work/flood.expected"
expect "$work/flood" 1 10 < "$work/flood.expected"

# A double firing below all of those is still listed.
echo "7 fire t500000" >> "$work/flood/run"
expect "$work/flood" 1 0 <<'END'
run:2000001: timeout t500000 fired on tick 7, but had already fired at line 1500000
run: 1000000 violations not listed
2 findings in 1 trace
END
