#!/bin/sh
# Works on a heap while the built program digests it. A real disk gives a new file the inode number
# that another has just lost, and the small files leave time for that.
set -eu

mkdir -p heap/many heap/old
(cd heap/many; seq 100000 | split -l1 -a4)
seq 1 3000 > heap/a
seq 50000 53000 > heap/z
seq 9000 > heap/old/draft

save_drafts() {
  sed -i 's/^7$/seven/' heap/a
  sed -i 's/^50007$/seven/' heap/z
}

rename_folder() { mv heap/old heap/renamed; }

for delay in 0.02 0.05 0.1 0.2 0.4; do
  for work in save_drafts rename_folder; do
    rm -f list
    "$PROGRAM" digest -o list heap 2> err &
    sleep $delay
    $work
    code=0
    wait $! || code=$?
    if grep 'passed over' err; then exit 1; fi
    for name in heap/a heap/z 'heap/(old|renamed)(/draft)?'; do
      grep -qE "  $name\$" list || { [ $code = 1 ] && grep -qE "\"$name\"" err; } || {
        echo "$name went missing, with $work after $delay s"
        exit 1
      }
    done
    if [ -d heap/renamed ]; then mv heap/renamed heap/old; fi
  done
done
