#!/bin/sh
# A mailbox in the site's folder is locked however it's named, and any kind of file is a lock.
set -eu
site_file=$(realpath "$(dirname "$0")/site.json")

# In a folder of its own, runs the commands in $1, and then `book` with the arguments in $2. That
# has to give up on the lock named $3, and leave it there.
expect_held() (
  cd "$(mktemp -d ./case.XXXXXX)"
  mkdir site other
  cp "$site_file" site
  printf 'From a@a.example Thu Jan  7 06:00:00 2027\nFrom: a@a.example\n\nLoad: Rebar\n' > site/in
  lock=$PWD/site/$3
  eval "$1"
  [ -e "$lock" ] || [ -L "$lock" ] || touch "$lock"
  status=0
  "$PROGRAM" book $2 2> errors || status=$?
  if [ $status != 1 ] || ! grep -q "/$3.*another program" errors || ! ls -d "$lock" > /dev/null; then
    echo "not held: $*" >&2
    exit 1
  fi
)

# Each takes five seconds, so they all run at once.
cases=
start() {
  expect_held "$@" &
  cases="$cases $!"
}

start 'cd site' '. in out' in.lock
start : 'site/ site/in other/../site/./out' out.lock
start 'ln -s site link' 'link site/in site/out' out.lock
start 'ln -s site link' 'site link/in link/out' in.lock
start 'ln -s ../site/in other/link' 'site other/link out' in.lock
start 'ln -s ../site/out other/link' 'site site/in other/link' out.lock
start 'mv site/in other; ln -s ../other/in site/in' 'site site/in out' in.lock
start 'ln -s in site/link' 'site site/link out' link.lock
start 'ln -s in site/link' 'site site/link out' in.lock
start 'mkdir site/in.lock' 'site site/in out' in.lock
start 'mkfifo site/in.lock' 'site site/in out' in.lock
start 'ln -s host.4321 site/in.lock' 'site site/in out' in.lock

failed=0
for case in $cases; do wait "$case" || failed=1; done
exit $failed
