#!/bin/bash
# Tries the built program on what the simulated machine can't show: pipes, links and hostile files.
set -eu

exits_with() {
  local expected=$1 code=0
  shift
  "$PROGRAM" "$@" > out 2> err || code=$?
  [ "$code" = "$expected" ] || { echo "$* exited with $code"; cat out err; exit 1; }
}

echo '<r><a/></r>' > old
echo '<r><b/></r>' > new
exits_with 0 diff old <(cat old)

ln -s old soft
ln new hard
exits_with 2 diff old new --changes soft
exits_with 2 diff old new --changes hard
[ "$(cat old new)" = $'<r><a/></r>\n<r><b/></r>' ]

echo secret > private
echo "<!DOCTYPE r [<!ENTITY e SYSTEM 'file://$PWD/private'>]><r>&e;</r>" > prying
exits_with 2 diff old prying
if grep secret out err; then exit 1; fi

# Each entity is ten of the one before, so the last would fill three gigabytes.
{
  echo '<!DOCTYPE r [<!ENTITY e0 "lol">'
  for n in $(seq 9); do echo "<!ENTITY e$n \"$(printf "&e$((n - 1));%.0s" $(seq 10))\">"; done
  echo ']><r>&e9;</r>'
} > bomb
exits_with 2 diff old bomb
grep -q amplification err
