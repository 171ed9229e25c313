#!/bin/sh
# Has the real system deny writes, including in ways that a simulated disk can't.
set -eu

# Root may write anything, unless it gives up these rights.
plain=
if [ "$(id -u)" = 0 ]; then
  plain='setpriv --inh-caps -all --bounding-set -dac_override,-dac_read_search,-fowner,-chown'
  $plain true 2> err || { echo "root can't give up its rights here" > "$SKIP_FILE"; exit 0; }
fi

trap 'chmod -R u+w .' EXIT
mkdir desk empty
"$PROGRAM" init vault
echo 'part nut' > desk/work
"$PROGRAM" save vault desk/work > out
echo 'note steel' >> desk/work

state() { find vault desk empty -type f -exec cksum {} + | sort; }

# Runs a command that has to name $1, and change nothing.
refuses() {
  name=$1
  shift
  state > before
  code=0
  $plain "$PROGRAM" "$@" > out 2> err || code=$?
  test "$code" = 2
  grep -q "^linksave: ${name}[: ]" err
  state | diff before -
  $plain "$PROGRAM" preview vault desk/work | grep -q 'nut@1 -> nut@2'
}

for place in desk/work desk vault vault/items vault/changes; do
  chmod a-w "$place"
  refuses "$(echo "$place" | sed 's|^desk$|desk/work|')" save vault desk/work
  chmod u+w "$place"
done

chmod a-w vault empty
refuses vault release vault nut spring
refuses vault remove vault nut
refuses empty init empty
chmod u+w vault

# A descriptor can't be rewritten, whatever name it goes by.
ln -s /dev/stdin input
refuses input save vault input < desk/work
refuses /dev/stdin save vault /dev/./stdin < desk/work

# In a sticky folder, only a file's owner may replace it.
if [ -n "$plain" ] && chown 12345 vault vault/head 2> err; then
  chmod 1777 vault
  refuses vault/head release vault nut spring
  chmod 0777 vault

  chown 12345 desk desk/work
  chmod 666 desk/work
  chmod 1777 desk
  refuses desk/work save vault desk/work
  chmod 0777 desk
fi

$plain "$PROGRAM" save vault desk/work > out
test "$(head -1 desk/work)" = 'part nut@2'
