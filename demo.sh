#!/usr/bin/env bash
# Starts a relay, plays a stuck robot and its driver, and prints what each of them says and hears.
# Usage: ./demo.sh PROGRAM [PORT]. It uses that port and the next, on this machine.
set -e
port=${2:-7000}

exec 3< <(ROBOT_TOKENS=r1:demo-robot-token-1 DRIVER_TOKENS=ann:demo-driver-token-1 \
  exec "${1:?name the built relay}" --robots "127.0.0.1:$port" --drivers "127.0.0.1:$((port + 1))")
trap "kill $!" EXIT
read -r <&3 && read -r <&3
exec {robot}<>"/dev/tcp/127.0.0.1/$port" {driver}<>"/dev/tcp/127.0.0.1/$((port + 1))"

say() { printf '%-6s > %s\n' "$1" "$2"; echo "$2" >&"${!1}"; }

# Prints what a client hears, apart from ticks, up to a line that starts with the given word.
hear() {
  while read -r -t 2 -u "${!1}" line; do
    [[ $line == tick* && $2 != tick ]] || printf '%-6s < %s\n' "$1" "$line"
    [[ $line == "$2"* ]] && return
  done
  return 1
}

say robot "robot demo-robot-token-1 1000 1000"; hear robot tick
tick=${line#tick }
say driver "driver demo-driver-token-1"; hear driver welcome
say driver ready; hear driver stopped; hear robot stop
say robot "frame $tick 0 forward 0 0 400 30 30 aW1hZ2U="; hear driver frame
say driver "drive 1 1 forward 300 500"; hear driver refused; hear robot stop
say driver "drive 2 1 back 900 500"; hear driver trimmed; hear robot move
say robot "frame $tick 1 back 0 390 10 2000 2000 aW1hZ2U="; hear driver frame
say driver "done r1"; hear driver idle; hear robot bye
