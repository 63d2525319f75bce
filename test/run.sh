#!/bin/sh
# Runs the built program, $PROGRAM, on real files, by the real clock in a distant time zone.
set -eu

mkdir site
sed 's/07:00-18:00/00:00-24:00/' "$(dirname "$0")/site.json" > site/site.json

cat > inbox <<'END'
From ann@steel.example Thu Jan  7 06:00:00 2021
From: ann@steel.example
Message-ID: <1@steel.example>

Load: Rebar
Weight: 1 t
Pick-up: 10, 0
Set-down: 0, 10
Date: 2021-01-07
Window: 09:00-10:00

END
chmod 600 inbox

# The request is in the past, so the offer is within the next half hour of the local clock.
export TZ=XXX-14
earliest=$(date '+%Y-%m-%d, %H:%M')
"$PROGRAM" book site inbox outbox > report
latest=$(date -d '+31 minutes' '+%Y-%m-%d, %H:%M')
offer=$(sed -n 's/.*Offered TC1 on [A-Za-z]* \(.*\)-..:..\.$/\1/p' report)
printf '%s\n' "$earliest" "$offer" "$latest" | LC_ALL=C sort -c

grep -q '^In-Reply-To: <1@steel.example>$' outbox
grep -q '^X-Status: A$' inbox
[ "$(ls -l inbox | cut -c1-10)" = "-rw-------" ]

cp outbox first
"$PROGRAM" book site inbox outbox > report
[ ! -s report ]
cmp first outbox
